// The summaries that this shard holds. Each is kept whole, under its shard and number, and counts
// are only added up when they're read, so there's no running total that one could join twice.
import server/store
import ./articles { Revision }
import ./refusal { Refusal }
import ./summary { Summary }

const name_chars = ascii_set_where(c => c is 'a'..='z' | 'A'..='Z' | '0'..='9' | '-' | '_' | '.')

pub type Name = Text where 1 <= it.size <= 64 and it.bytes.all(byte => name_chars.has(byte))

// Says which summary is meant. A shard numbers a summary by the revision that it describes.
pub data Source { shard: Name, number: Revision }

pub fn Source.label(self) -> Text { "{@shard}:{@number}" }

fn Source.key(self) -> (Name, Revision) { (@shard, @number) }

pub type Statistics {
  newest: store.Table<Name, Revision> = store.Table(),
  summaries: store.Table<(Name, Revision), Frozen<Summary>> = store.Table(),
}

pub Statistics is store.Tables

pub fn Statistics.new() -> Statistics { Statistics {} }

// Makes this the shard's newest summary. Sending it again changes nothing.
pub fn Statistics.accept(edit self, source: Source, summary: Frozen<Summary>) {
  // A summary with a higher number is always taken, exactly as it was sent.
  spec is_newer = (old @newest.row(source.shard) else -1) < source.number
  claim if is_newer {
    succeeds
      and @newest.row(source.shard) == source.number
      and @summaries.row(source.key()) is some(held)
      and identical(held, summary)
  }

  // A late or repeated one changes nothing, and no shard's summary affects another's.
  claim if not is_newer { identical(self, old self) }
  claim @newest.differs_only_at(old @newest, source.shard)
  claim every other: Source {
    if other.shard != source.shard {
      identical(@summaries.row(other.key()), old @summaries.row(other.key()))
    }
  }

  if @newest.get(source.shard) is some(number) {
    if source.number < number { fail Refusal.stale }
    if source.number == number {
      if @summary(source).digest != summary.digest { fail Refusal.conflict }
      return
    }

    @summaries.remove((source.shard, number))
  }

  @newest.put(source.shard, source.number)
  @summaries.put(source.key(), summary)
}

pub fn Statistics.newest_of(self, shard: Name) -> Source? {
  Source { shard, number: try @newest.get(shard) }
}

// In order of the shards' names.
pub fn Statistics.newest_sources(self) -> List<Source> {
  @newest.all().map(row => Source { shard: row.key(), number: row.value() })
}

// The source has to be one that this returned.
pub fn Statistics.summary(self, source: Source) -> Frozen<Summary> {
  @summaries.get(source.key()) else panic("a summary is kept while anything refers to it")
}
