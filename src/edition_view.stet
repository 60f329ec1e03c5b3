// What SEARCH and FIND both see of an edition: its counts over all shards, and this shard's texts.
import ./articles { ArticleId, Revision }
import ./scoring { WordStatistics }
import ./state { State }
import ./statistics { Edition, Source, Statistics }
import ./summary { Summary, listed_count }

// This shard's summary counts just as a peer's does.
pub fn overall_statistics(summaries: [Frozen<Summary>], word: Str) -> WordStatistics {
  claim result.articles == summaries.sum(summary => summary.articles)
  claim result.total_length == summaries.sum(summary => summary.total_length)
  claim if every summary in summaries { summary.is_well_formed() } {
    result.articles_with_word == summaries.sum(summary => listed_count(summary.listing, word))
  }

  WordStatistics {
    articles: summaries.sum(summary => Int(summary.articles)),
    total_length: summaries.sum(summary => Int(summary.total_length)),
    articles_with_word: summaries.sum(summary => Int(summary.articles_with(word))),
  }
}

// ## What the claims mean

pub spec data Totals { articles: Int, total_length: Int, with_word: Int }

// Each of these summaries counts once, and no other counts at all.
pub spec fn totals(statistics: Statistics, sources: [Source], word: [u8]) -> Totals {
  Totals {
    articles: sources.sum(source => statistics.held(source)?.articles else 0),
    total_length: sources.sum(source => statistics.held(source)?.total_length else 0),
    with_word: sources.sum(source => listed_count(statistics.held(source)?.listing else "", word)),
  }
}

// The revision that the edition has from this shard.
pub spec fn own_revision(state: State, edition: Edition) -> Revision? {
  edition.sources.first_where(source => state.has_name(source.shard))?.number
}

pub spec fn text_in(state: State, edition: Edition, article: ArticleId) -> Text? {
  state.articles.words_at(article, try own_revision(state, edition))
}

// `totals` has the sums that `overall_statistics` works out.
pub proof fn adds_up(
  statistics: Statistics,
  sources: [Source],
  summaries: [Frozen<Summary>],
  word: [u8],
) {
  require summaries.size == sources.size
  require every i, source in sources {
    statistics.held(source) is some(held) and held.has_counts_of(summaries[i])
  }

  spec overall = totals(statistics, sources, word)
  claim overall.articles == summaries.sum(summary => summary.articles)
  claim overall.total_length == summaries.sum(summary => summary.total_length)
  claim overall.with_word == summaries.sum(summary => listed_count(summary.listing, word))

  if sources.size > 0 {
    adds_up(statistics, sources[..sources.size - 1], summaries[..sources.size - 1], word)
  }
}
