// All that the shard saves, and the rules that every change to it has to follow.
import server/saved_state
import server/store
import ./articles { Articles, Revision }
import ./statistics { Name, Source, Statistics }
import ./summary { Summary }

// This shard's own summaries are in `statistics` beside its peers', under `name`.
pub type State {
  name: Name? = none,
  pub articles: Articles = Articles(),
  pub statistics: Statistics = Statistics(),
}

pub State is store.Tables

pub const database = saved_state.Database<State>.new()

pub State is saved_state.Stored {
  fn rules(before: State, after: State, edit tx: saved_state.Tx) {
    tx.guard_rule(
      "the revision never goes back",
      after.articles.revision >= before.articles.revision,
    )
    tx.guard_rule(
      "an edition's statistics never change",
      after.statistics.keeps_editions_of(before.statistics),
    )
    tx.guard_rule(
      "an edition's articles never change",
      after.articles.keeps_history_of(before.articles, after.published_revisions()),
    )
  }
}

pub fn State.is_named(self) -> Bool { @name is not none }

pub fn State.set_name(edit self, name: Name) {
  require not @is_named()

  @name = name
}

pub fn State.own_name(self) -> Name { @name else panic("main names the shard before it serves") }

// The newest summary that this shard has published.
pub fn State.own_summary(self) -> (Source, Frozen<Summary>)? {
  source = try @statistics.newest_of(@own_name())
  (source, @statistics.summary(source))
}

// The revisions that this shard's newest summary and its editions describe.
pub fn State.published_revisions(self) -> List<Revision> { @statistics.numbers_of(@own_name()) }
