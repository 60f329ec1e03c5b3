// Removes the old versions of articles that no edition can see any more.
import tasks
import server/rules
import server/store
import ./articles { Articles, VersionKey }
import ./room { Sweeps }
import ./snapshots
import ./state { database }

// Other writers wait for a batch, and until it's saved it takes memory for each row that it
// removes. After a large one, megabytes of that stay in use. This is about 10 ordinary abstracts.
const batch_rows = 2_000

const retry_delay = 1m

// Runs until it's canceled. A version only stops being needed when the published revisions change.
pub fn run() {
  while not tasks.is_canceled() {
    published = database.state().published_revisions()
    sweep() catch failure {
      Log.line("can't remove old versions of articles: {failure}")
      _ = tasks.sleep(retry_delay)
      continue
    }

    _ = store.on_sync.wait_until(forever, () => database.state().published_revisions() != published)
  }
}

fn sweep() {
  batches = plan_sweep() else return
  Sweeps.record(
    database.state().articles.version_count(),
    removed: batches.sum(batch => batch.size),
  )
  for batch in batches {
    room.wait_to_change_index(batch_rows)
    database.change(rules.no_caller(), (state, _) => {
      state.articles.remove_unneeded(batch, state.published_revisions())
    })
  }
}

// A version that isn't needed never will be again, so the list can come from a snapshot. That has
// to be let go before they're removed, since it keeps them all in memory.
fn plan_sweep() -> List<List<VersionKey>>? {
  snapshots.read(snapshot => {
    unneeded = snapshot.articles.unneeded_versions(snapshot.published_revisions())
    in_batches(snapshot.articles, unneeded)
  })
}

// A version that has more rows than a batch may gets one to itself.
fn in_batches(articles: Articles, keys: [VersionKey]) -> List<List<VersionKey>> {
  var batches = List<List<VersionKey>>(), rows_left = 0
  for key in keys {
    rows = articles.rows_of(key)
    if rows > rows_left {
      batches.push([])
      rows_left = batch_rows
    }

    batches[batches.size - 1].push(key)
    rows_left -= rows
  }

  batches
}
