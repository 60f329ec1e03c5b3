// The spec's rules about answers, which compare two shards or two moments.
part of search

// If two shards reply with the same fingerprint, then an article with the same words has the same
// score on both, whatever else they hold.
pub proof fn same_score_on_any_shard(
  here: State,
  ours: Edition,
  there: State,
  theirs: Edition,
  query_words: [Text],
  article: ArticleId,
) {
  require here.statistics.backs(ours), there.statistics.backs(theirs)
  require ours.fingerprint == theirs.fingerprint
  require not statistics.has_collision(here.statistics, ours, there.statistics, theirs)
  require text_in(here, ours, article) == text_in(there, theirs, article)

  claim score_in(here, ours, query_words, article) == score_in(there, theirs, query_words, article)

  statistics.fingerprint_covers_summaries(here.statistics, ours, there.statistics, theirs)
  same_counts_score_alike(here.statistics, there.statistics, ours.sources, query_words)
}

proof fn same_counts_score_alike(
  a: Statistics,
  b: Statistics,
  sources: [Source],
  query_words: [Text],
) {
  require statistics.has_same_counts(a, b, sources)

  claim every found: Text? {
    score_of(a, sources, query_words, found) == score_of(b, sources, query_words, found)
  }

  prove every word: Text { totals(a, sources, word) == totals(b, sources, word) }
}
