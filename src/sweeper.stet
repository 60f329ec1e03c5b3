// Removes the old versions of articles that no edition can see any more.
import cores
import tasks
import server/rules
import server/store
import ./state { database }

// Each version has about a hundred index entries, and other writers wait for a batch.
const batch_size = 40

const retry_delay = 1m

// Runs until it's canceled. A version only stops being needed when the published revisions change.
pub fn run() {
  while not tasks.is_canceled() {
    published = database.state().published_revisions()
    sweep() catch failure {
      Log.line("can't remove old versions of articles: {failure}")
      _ = tasks.sleep(retry_delay)
      continue
    }

    _ = store.on_sync.wait_until(forever, () => database.state().published_revisions() != published)
  }
}

// A version that isn't needed never will be again, so the list can come from a snapshot.
fn sweep() {
  snapshot = database.state()
  unneeded = cores.compute(
    () => snapshot.articles.unneeded_versions(snapshot.published_revisions())
  ) else return
  for batch in unneeded.chunks(batch_size) {
    database.change(rules.no_caller(), (state, _) => {
      state.articles.remove_unneeded(batch, state.published_revisions())
    })
  }
}
