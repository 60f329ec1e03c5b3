// All that the shard saves, and the rules that every change to it has to follow.
import server/saved_state
import server/store
import ./articles { Articles }
import ./statistics { Name, Statistics }

// This shard's own summaries are in `statistics` beside its peers', under `name`.
pub type State {
  name: Name? = none,
  pub articles: Articles = Articles(),
  pub statistics: Statistics = Statistics(),
}

pub State is store.Tables

pub const database = saved_state.Database<State>.new()

pub State is saved_state.Stored {
  fn rules(before: State, after: State, edit tx: saved_state.Tx) {
    tx.guard_rule(
      "the revision never goes back",
      after.articles.revision >= before.articles.revision,
    )
    tx.guard_rule(
      "an edition's statistics never change",
      after.statistics.keeps_editions_of(before.statistics),
    )
  }
}

pub fn State.is_named(self) -> Bool { @name is not none }

pub fn State.set_name(edit self, name: Name) {
  require not @is_named()

  @name = name
}

pub fn State.own_name(self) -> Name { @name else panic("main names the shard before it serves") }
