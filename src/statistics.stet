// The summaries that this shard holds, and the editions that combine them. Each summary is kept
// whole, under its shard and number, and counts are only added up when they're read, so there's no
// running total that one could join twice.
import server/store
import ./articles { Revision }
import ./refusal { Refusal }
import ./summary { Summary, digest_of, hash, is_collision, is_digest }
import ./words { Splitting }

part proofs/fingerprint

// An edition keeps old summaries and articles in memory, so their number is limited.
const max_editions = 100

pub const max_shards = 256

const name_chars = ascii_set_where(c => c is 'a'..='z' | 'A'..='Z' | '0'..='9' | '-' | '_' | '.')

pub type Name = Text where 1 <= it.size <= 64 and it.bytes.all(byte => name_chars.has(byte))

// Says which summary is meant. A shard numbers a summary by the revision that it describes.
pub data Source { shard: Name, number: Revision }

pub fn Source.label(self) -> Text { "{@shard}:{@number}" }

fn Source.key(self) -> (Name, Revision) { (@shard, @number) }

// One summary from each of some shards, in order of the shards' names.
pub type Sources = List<Source>
  where it.size <= max_shards and every i in 1..it.size { it[i - 1].shard < it[i].shard }

// Two shards' scores are comparable if their editions have the same fingerprint. `splitting` is for
// its queries, and its default is for editions that were saved without one.
pub data Edition { sources: Sources, fingerprint: Text, splitting: Splitting = :v1 }

// Goes before the summaries in what a fingerprint is the hash of. No shard's name has a #.
table heading(splitting: Splitting) -> Str {
  :v1 => ""
  :v2 => "#v2\n"
  :v3 => "#v3\n"
}

// A summary is kept for as long as it's its shard's newest, or an edition has it.
pub type Statistics {
  newest: store.Table<Name, Revision> = store.Table(),
  summaries: store.Table<(Name, Revision), Frozen<Summary>> = store.Table(),
  editions: store.Table<Name, Edition> = store.Table(),
}

pub Statistics is store.Tables

pub fn Statistics.new() -> Statistics { Statistics {} }

// ## Summaries

// Makes this the shard's newest summary. Sending it again changes nothing.
pub fn Statistics.accept(edit self, source: Source, summary: Frozen<Summary>) {
  proved require summary.is_well_formed()

  // A summary with a higher number is always taken, exactly as it was sent.
  spec is_newer = (old @newest.row(source.shard) else -1) < source.number
  claim if is_newer {
    succeeds
      and @newest.row(source.shard) == source.number
      and @summaries.row(source.key()) is some(held)
      and identical(held, summary)
  }

  // The one that it replaces is gone, unless an edition has it.
  claim if is_newer and old @newest.row(source.shard) is some(replaced) {
    @summaries.row((source.shard, replaced)) is none or @is_used_by_edition(source.shard, replaced)
  }

  // A late or repeated one changes nothing, and no shard's summary affects another's.
  claim if not is_newer { identical(self, old self) }
  claim @newest.differs_only_at(old @newest, source.shard) and identical(@editions, old @editions)
  claim every other: Source {
    if other.shard != source.shard {
      identical(@summaries.row(other.key()), old @summaries.row(other.key()))
    }
  }

  claim if old @is_valid() { @is_valid() and @keeps_summaries_of(old self) }

  previous = @newest_of(source.shard)
  if previous is some(held) and held.number > source.number { fail Refusal.stale }
  if previous == source {
    if @summary(source).digest != summary.digest { fail Refusal.conflict }
    return
  }

  @newest.put(source.shard, source.number)
  @summaries.put(source.key(), summary)
  if previous is some(replaced) { @remove_if_unused(replaced) }
  proof keeps_manifests(old self, self)
}

// Forgets a peer that has been retired, or whose numbers have started again.
pub fn Statistics.forget(edit self, shard: Name) {
  claim if fails {
    any number: Revision { @is_used_by_edition(shard, number) }
  }

  claim if succeeds { @newest.row(shard) is none } else { identical(self, old self) }
  claim @newest.differs_only_at(old @newest, shard) and identical(@editions, old @editions)
  claim if old @is_valid() { @is_valid() and @keeps_summaries_of(old self) }

  source = @newest_of(shard) else return
  if @is_in_edition(listed => listed.shard == shard) { fail Refusal.in_use }
  @newest.remove(shard)
  @summaries.remove(source.key())
  proof keeps_manifests(old self, self)
}

fn Statistics.is_in_edition(self, matches: fn(Source) -> Bool) -> Bool {
  @editions.all().values().any(edition => edition.sources.any(matches))
}

fn Statistics.remove_if_unused(edit self, source: Source) {
  claim identical(@newest, old @newest) and identical(@editions, old @editions)
  claim @summaries.differs_only_at(old @summaries, source.key())
  claim if old @needs(source) { identical(self, old self) } else { @held(source) is none }

  is_used = @newest_of(source.shard) == source or @is_in_edition(listed => listed == source)
  if not is_used { @summaries.remove(source.key()) }
}

pub fn Statistics.newest_of(self, shard: Name) -> Source? {
  Source { shard, number: try @newest.get(shard) }
}

// In order of the shards' names.
pub fn Statistics.newest_sources(self) -> List<Source> {
  @newest.all().map(row => Source { shard: row.key(), number: row.value() })
}

// The numbers of all of a shard's summaries that are kept.
pub fn Statistics.numbers_of(self, shard: Name) -> List<Revision> {
  claim every number: Revision {
    result.has(number) == (@held(Source { shard, number }) is not none)
  }

  @summaries.all().under(shard).keys().map(key => key.1)
}

// The source has to be a shard's newest, or in an edition.
pub fn Statistics.summary(self, source: Source) -> Frozen<Summary> {
  @summaries.get(source.key()) else panic("a summary is kept while anything refers to it")
}

// ## Editions

// Makes an edition from these summaries, which have to be their shards' newest. Asking again for an
// edition that exists changes nothing, even if they no longer are.
pub fn Statistics.make_edition(edit self, name: Name, sources: Sources) -> Edition {
  // A summary that has been replaced never gets into a new edition.
  claim if succeeds and not old @editions.has(name) {
    every source in result.sources { @newest.row(source.shard) == source.number }
  }

  claim if succeeds { result.sources == sources and @editions.row(name) == result }

  // A valid request is accepted, and a refusal gives a reason that's true.
  claim if old @editions.row(name) is some(existing) {
    identical(self, old self)
      and if existing.sources == sources { succeeds } else { fails :conflict }
  } else if sources.all(source => @newest.row(source.shard) == source.number) {
    if old @editions.size() < 100 { succeeds } else { fails :too_many }
  } else {
    (fails :not_received
        and sources.any(source => (@newest.row(source.shard) else -1) < source.number))
      or (fails :stale
        and sources.any(source => (@newest.row(source.shard) else -1) > source.number))
  }

  // proofs/fingerprint.stet shows that this depends on every count of every summary, and on the
  // splitting.
  claim if succeeds and not old @editions.has(name) {
    result.splitting is :v3 and result.fingerprint == hash(@manifest(result))
  }

  // A refusal changes nothing, and a new edition changes nothing else.
  claim if fails { identical(self, old self) }
  claim identical(self, Statistics { ..old self, editions: @editions })
  claim @editions.differs_only_at(old @editions, name)
  claim if old @is_valid() { @is_valid() and @keeps_summaries_of(old self) }

  if @editions.get(name) is some(existing) {
    if existing.sources != sources { fail Refusal.conflict }
    return existing
  }

  for source in sources {
    newest = @newest.get(source.shard) else fail Refusal.not_received
    if newest < source.number { fail Refusal.not_received }
    if newest > source.number { fail Refusal.stale }
  }

  if @editions.size() >= max_editions { fail Refusal.too_many }
  contents = sources.map(source => "{source.label()} {@summary(source).digest}")
  fingerprint = digest_of("{heading(words.latest)}{contents.join("\n")}")
  edition = Edition { sources, fingerprint, splitting: words.latest }
  @editions.insert(name, edition)
  edition
}

// Does nothing if there's no such edition.
pub fn Statistics.drop_edition(edit self, name: Name) {
  claim @editions.row(name) is none and @editions.differs_only_at(old @editions, name)
  claim identical(@newest, old @newest)
  claim every key: (Name, Revision) {
    identical(@summaries.row(key), old @summaries.row(key))
      or (@summaries.row(key) is none and not @is_used_by_edition(key.0, key.1))
  }

  claim if old @is_valid() { @is_valid() and @keeps_summaries_of(old self) }

  edition = @editions.get(name) else return
  @editions.remove(name)
  spec before = self
  for at, source in edition.sources {
    invariant every key: (Name, Revision) {
      other = Source { shard: key.0, number: key.1 }
      is_removed = edition.sources[..at].has(other) and not before.needs(other)
      identical(@summaries.row(key), if is_removed { none } else { before.summaries.row(key) })
    }

    @remove_if_unused(source)
  }

  proof keeps_manifests(old self, self)
}

pub fn Statistics.edition(self, name: Name) -> Edition? { @editions.get(name) }

pub fn Statistics.all_editions(self) -> List<(Name, Edition)> { @editions.all().to_list() }

// Whether a change has left alone everything that the editions are made of.
pub fn Statistics.keeps_editions_of(self, before: Statistics) -> Bool {
  @editions.all_changes(before.editions, (_, was, now) => was is none or now is none)
    and @summaries.all_changes(before.summaries, (key, was, now) => {
      was is none or (now is none and not @is_in_edition(source => source.key() == key))
    })
}

// ## What the claims mean

pub spec fn Statistics.held(self, source: Source) -> Summary? {
  if @summaries.row((source.shard, source.number)) is some(summary) { summary } else { none }
}

spec fn manifest_line(source: Source, summary: Summary?) -> [u8] {
  source.shard.bytes + ":" + signed_decimal(source.number) + " " + (summary?.digest.bytes else [])
}

spec fn Statistics.manifest_lines(self, sources: [Source]) -> [u8] {
  sources.map(source => manifest_line(source, @held(source))).join("\n")
}

// What an edition's fingerprint is the hash of.
spec fn Statistics.manifest(self, edition: Edition) -> [u8] {
  heading(edition.splitting).bytes + @manifest_lines(edition.sources)
}

spec fn Statistics.is_used_by_edition(self, shard: Name, number: Revision) -> Bool {
  any name: Name {
    @editions.row(name) is some(edition) and edition.sources.has(Source { shard, number })
  }
}

// Its summaries are all here, and its fingerprint is theirs.
pub spec fn Statistics.backs(self, edition: Edition) -> Bool {
  edition.fingerprint == hash(@manifest(edition)) and every source in edition.sources {
    @held(source) is some(summary) and summary.is_well_formed()
  }
}

spec fn Statistics.needs(self, source: Source) -> Bool {
  @newest.row(source.shard) == source.number or @is_used_by_edition(source.shard, source.number)
}

// Just the summaries that are needed are here, and none is newer than its shard's newest.
pub spec fn Statistics.is_valid(self) -> Bool {
  (every source: Source {
    if @held(source) is some(summary) {
      @needs(source)
        and summary.is_well_formed()
        and source.number <= (@newest.row(source.shard) else -1)
    } else {
      not @needs(source)
    }
  })
    and every name: Name {
      if @editions.row(name) is some(edition) { edition.fingerprint == hash(@manifest(edition)) }
    }
}

// No summary has been rewritten, and no shard's newest has gone back to an older one.
pub spec fn Statistics.keeps_summaries_of(self, before: Statistics) -> Bool {
  (every source: Source {
    if before.held(source) is some(was) and @held(source) is some(now) { identical(now, was) }
  })
    and every shard: Name {
      if before.newest.row(shard) is some(was) and @newest.row(shard) is some(now) { now >= was }
    }
}
