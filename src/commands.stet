// Carries out requests. A write gets its reply only once it's on disk, and a read sees only what's
// on disk.
import error
import server/rules
import ./protocol { Request }
import ./refusal { Refusal }
import ./state { database, State }

// Returns the reply, without its last newline.
pub fn run(request: Request) -> Text {
  match request {
    :put(article, text) => change(state => {
      state.articles.put(article, text)
      "OK {state.articles.revision}"
    })
    :delete(article) => change(state => {
      state.articles.delete(article)
      "OK {state.articles.revision}"
    })
  }
}

// Saves all of the edits that `apply` makes, or none if it fails.
fn change<T: Copy + Owned>(apply: pure fn(edit State) -> T fails Refusal uses nothing) -> T {
  database.change(rules.no_caller(), (state, _) => apply(edit state)) catch error.Error(failure) {
    Log.line("can't save a change: {failure}")
    fail if failure.status == 507 and failure.had_no_effect() { Refusal.full } else { Refusal.down }
  }
}
