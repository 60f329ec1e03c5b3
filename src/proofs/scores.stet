// Lemmas for the claim that `score_articles` gives each article its score.
part of search

spec fn plus_word(score: Int?, overall: Totals, found: Text?, word: [u8]) -> Int? {
  if found is some(text) and occurrences_in(text, word) > 0 {
    (score else 0) + word_score(overall, text, word)
  } else {
    score
  }
}

proof fn one_more_word(statistics: Statistics, sources: [Source], earlier: [Text], word: Text) {
  claim every found: Text? {
    score_of(statistics, sources, earlier + [word], found) == plus_word(
      score_of(statistics, sources, earlier, found),
      totals(statistics, sources, word),
      found,
      word,
    )
  }
}

// Each of these postings has added its score to its article's, and no other article's has changed.
spec fn has_added(
  before: Map<ArticleId, Size>,
  after: Map<ArticleId, Size>,
  scorer: Scorer,
  postings: [Posting],
) -> Bool {
  (every posting in postings {
    gain =
      bm25(scorer.rarity, scorer.articles, scorer.total_length, posting.occurrences, posting.length)
    after.get(posting.article) == (before.get(posting.article) else 0) + gain
  })
    and every article: ArticleId {
      after.get(article) == before.get(article)
        or any posting in postings { posting.article == article }
    }
}

proof fn scores_one_more_word(
  state: State,
  edition: Edition,
  earlier: [Text],
  word: Text,
  scorer: Scorer,
  postings: [Posting],
  before: Map<ArticleId, Size>,
  after: Map<ArticleId, Size>,
) {
  spec overall = totals(state.statistics, edition.sources, word)

  require scorer.articles == overall.articles, scorer.total_length == overall.total_length
  require scorer.rarity == rarity_of(overall.articles, overall.with_word)
  require own_revision(state, edition) is some(revision)
    and state.articles.are_postings(postings, word, revision)
  require are_scores(before, state, edition, earlier), has_added(before, after, scorer, postings)

  claim are_scores(after, state, edition, earlier + [word])

  // The postings are just the articles that have the word, so just those gain from it.
  prove every article: ArticleId {
    after.get(article)
      == plus_word(before.get(article), overall, text_in(state, edition, article), word)
  }

  one_more_word(state.statistics, edition.sources, earlier, word)
}
