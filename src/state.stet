// All that the shard saves, and the rules that every change to it has to follow.
import server/saved_state
import server/store
import ./articles { Articles, Revision }
import ./statistics { Edition, Name, Source, Statistics }
import ./summary { Summary }

// This shard's own summaries are in `statistics` beside its peers', under `name`.
pub type State {
  name: Name? = none,
  pub articles: Articles = Articles(),
  pub statistics: Statistics = Statistics(),
}

pub State is store.Tables

pub const database = saved_state.Database<State>.new()

pub State is saved_state.Stored {
  fn rules(before: State, after: State, edit tx: saved_state.Tx) {
    kept_revision = tx.keeps_rule(
      "the revision never goes back",
      after.articles.revision >= before.articles.revision,
    )
    proved require kept_revision

    keeps_statistics = after.statistics.keeps_editions_of(before.statistics)
    tx.guard_rule("an edition's statistics never change", keeps_statistics)
    keeps_articles = after.articles.keeps_history_of(before.articles, after.published_revisions())
    tx.guard_rule("an edition's articles never change", keeps_articles)

    // These hold for every request and for the sweeper. Only tests may skip the proof.
    if not tx.skips_proof {
      proved require if before.is_valid() { keeps_statistics }
      proved require if before.is_valid() { keeps_articles }
      proved require if before.is_valid() { after.is_valid() }
      proved require if before.is_valid() { after.follows(before) }
    }
  }
}

pub fn State.is_named(self) -> Bool { @name is not none }

pub fn State.set_name(edit self, name: Name) {
  require not @is_named()

  @name = name
}

pub fn State.own_name(self) -> Name { @name else panic("main names the shard before it serves") }

// What a summary of the articles would be called now.
pub fn State.current_source(self) -> Source {
  Source { shard: @own_name(), number: @articles.revision }
}

// The newest summary that this shard has published.
pub fn State.own_summary(self) -> (Source, Frozen<Summary>)? {
  source = try @statistics.newest_of(@own_name())
  (source, @statistics.summary(source))
}

// The revisions that this shard's newest summary and its editions describe.
pub fn State.published_revisions(self) -> List<Revision> { @statistics.numbers_of(@own_name()) }

// The revision that the edition has from this shard.
pub fn State.revision_in(self, edition: Edition) -> Revision {
  own_name = @own_name()
  own = edition.sources.first_where(source => source.shard == own_name)
    else panic("an edition is refused unless it includes this shard")
  own.number
}

// Takes a peer's summary, which mustn't pass for one of this shard's.
pub fn State.receive(edit self, source: Source, summary: Frozen<Summary>) {
  require source.shard != @own_name()
  proved require summary.is_well_formed()
  claim before Statistics.accept(_, under, saved) { under == source and identical(saved, summary) }

  @statistics.accept(source, summary)
}

// Takes a summary of this shard's own articles, and returns its newest. That's a later one if
// another coordinator has published while this one was being made.
pub fn State.publish(edit self, source: Source, summary: Frozen<Summary>) -> Source {
  require source.shard == @own_name(), source.number <= @articles.revision
  proved require summary.is_well_formed()
  claim if succeeds {
    @statistics.newest_of(source.shard) == result and result.number >= source.number
  }

  if @statistics.newest_of(source.shard) is some(newest) and newest.number > source.number {
    return newest
  }

  @statistics.accept(source, summary)
  source
}

// ## What's proved of every change

// This shard hasn't published a revision that it hasn't reached, and it's in every edition.
pub spec fn State.is_valid(self) -> Bool {
  @articles.is_valid()
    and @statistics.is_valid()
    and (every shard: Name {
      if @statistics.newest_of(shard) is some(newest) {
        @name is some(own) and (shard != own or newest.number <= @articles.revision)
      }
    })
    and every name: Name {
      if @statistics.edition(name) is some(edition) {
        edition.sources.any(source => source.shard == @name)
      }
    }
}

pub proof fn new_state_is_valid() { claim State {}.is_valid() }

// Whether the revision is published, or still could be.
spec fn State.keeps(self, revision: Revision) -> Bool {
  @name is not some(own)
    or @statistics.held(Source { shard: own, number: revision }) is not none
    or revision > (@statistics.newest_of(own)?.number else -1)
}

// Nothing that an edition is made of has changed, and nor has anything that one could be made of.
pub spec fn State.follows(self, before: State) -> Bool {
  (before.name is none or @name == before.name)
    and @statistics.keeps_summaries_of(before.statistics)
    and (every name: Name {
      if before.statistics.edition(name) is some(was) and @statistics.edition(name) is some(now) {
        now == was
      }
    })
    and every revision: Revision {
      if @keeps(revision) and revision <= before.articles.revision {
        before.keeps(revision) and @articles.reads_as(before.articles, revision)
      }
    }
}

pub spec fn State.has_name(self, name: Name) -> Bool { @name == name }
