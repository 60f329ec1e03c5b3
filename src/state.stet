// All that the shard saves, and the rules that every change to it has to follow.
import server/saved_state
import server/store
import ./articles { Articles }
import ./statistics { Statistics }

pub type State { pub articles: Articles = Articles(), pub statistics: Statistics = Statistics() }

pub State is store.Tables

pub const database = saved_state.Database<State>.new()

pub State is saved_state.Stored {
  fn rules(before: State, after: State, edit tx: saved_state.Tx) {
    tx.guard_rule(
      "the revision never goes back",
      after.articles.revision >= before.articles.revision,
    )
  }
}
