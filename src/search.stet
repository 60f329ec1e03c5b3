// Scores this shard's articles against an edition.
import ./articles { ArticleId, Posting, length_of, occurrences_in }
import ./edition_view { Totals, adds_up, overall_statistics, own_revision, text_in, totals }
import ./paging { Match, Page, PageSize, is_page, is_past, is_ranking }
import ./queries { Answer, Position, Query }
import ./refusal { Refusal }
import ./scoring { Scorer, bm25, rarity_of }
import ./state { State }
import ./statistics { Edition, Name, Source, Statistics }
import ./summary { digest_of, is_digest }
import ./words

part proofs/answers, proofs/scores

// An article matches if it has any of the query's words.
pub fn answer(state: State, query: Query) -> Answer {
  // A search is refused only if there's no such edition, or the position has another tag.
  claim if state.statistics.edition(query.edition) is some(edition) {
    tag = tag_for(edition, distinct_words(edition, query.text))
    if query.position is some(position) and position.tag != tag {
      fails :wrong_position
    } else {
      succeeds
        and result.fingerprint == edition.fingerprint
        and result.tag == tag
        and is_digest(tag)
    }
  } else {
    fails :no_edition
  }

  // The page has the best matches after the position, with their true scores.
  claim if succeeds
      and is_sound(state)
      and state.statistics.edition(query.edition) is some(edition) {
    is_page(result.page, query.position?.after, query.size, article => {
      score_in(state, edition, distinct_words(edition, query.text), article)
    })
  }

  edition = state.statistics.edition(query.edition) else fail Refusal.no_edition
  query_words = distinct_words(edition, query.text)
  tag = tag_for(edition, query_words)
  if query.position is some(position) and position.tag != tag { fail Refusal.wrong_position }

  scores = score_articles(state, edition, query_words)
  page = paging.page_of(scores, query.position?.after, query.size)
  Answer { fingerprint: edition.fingerprint, tag, page }
}

// A repeated word counts once, and the words' order doesn't count.
fn distinct_words(edition: Edition, text: Str) -> List<Text> {
  claim every word: Text {
    result.has(word) == words.words_of(text, edition.splitting).has(word)
  }

  claim every i in 1..result.size { result[i - 1] < result[i] }

  Set.of(words.words_of(text, edition.splitting)).keys().sorted()
}

fn tag_for(edition: Edition, query_words: [Text]) -> Text {
  digest_of("{edition.fingerprint} {query_words.join(" ")}")
}

// The articles are read as they were at the revision that the edition's own summary describes.
fn score_articles(state: State, edition: Edition, query_words: [Text]) -> Map<ArticleId, Size> {
  spec can_score = state.statistics.backs(edition) and state.articles.is_indexed()
  claim if can_score { are_scores(result, state, edition, query_words) }

  revision = state.revision_in(edition)
  summaries = edition.sources.map(source => state.statistics.summary(source))
  var scores = Map<ArticleId, Size>()
  for at, word in query_words {
    invariant if can_score { are_scores(scores, state, edition, query_words[..at]) }

    spec before = scores
    scorer = Scorer(overall_statistics(summaries, word))
    postings = state.articles.postings(word, revision)
    add_word(edit scores, scorer, postings)

    proof adds_up(state.statistics, edition.sources, summaries, word)
    prove if can_score {
      are_scores(scores, state, edition, query_words[..at] + [word])
    } by {
      prove own_revision(state, edition) == revision
      scores_one_more_word(
        state,
        edition,
        query_words[..at],
        word,
        scorer,
        postings,
        before,
        scores,
      )
    }
  }

  scores
}

fn add_word(edit scores: Map<ArticleId, Size>, scorer: Scorer, postings: [Posting]) {
  spec is_distinct = postings.all_distinct(posting => posting.article)
  claim if is_distinct { has_added(old scores, scores, scorer, postings) }

  for at, posting in postings {
    invariant if is_distinct { has_added(old scores, scores, scorer, postings[..at]) }

    scores.get_or_insert(posting.article, 0) += scorer.score(posting.occurrences, posting.length)
  }
}

// ## What an article's score is

pub spec fn word_score(overall: Totals, text: [u8], word: [u8]) -> Int {
  times = occurrences_in(text, word)
  rarity = rarity_of(overall.articles, overall.with_word)
  if times == 0 {
    0
  } else {
    bm25(rarity, overall.articles, overall.total_length, times, length_of(text))
  }
}

// It's none if there's no such article, or it has none of the words. Nothing here says which shard
// holds it.
spec fn score_of(
  statistics: Statistics,
  sources: [Source],
  query_words: [Text],
  found: Text?,
) -> Int? {
  opaque

  claim if query_words.size == 0 { result is none }

  text = try found
  if query_words.all(word => occurrences_in(text, word) == 0) { return none }
  query_words.sum(word => word_score(totals(statistics, sources, word), text, word))
}

pub spec fn score_in(
  state: State,
  edition: Edition,
  query_words: [Text],
  article: ArticleId,
) -> Int? {
  score_of(state.statistics, edition.sources, query_words, text_in(state, edition, article))
}

spec fn are_scores(
  scores: Map<ArticleId, Size>,
  state: State,
  edition: Edition,
  query_words: [Text],
) -> Bool {
  every article: ArticleId {
    scores.get(article) == score_in(state, edition, query_words, article)
  }
}

// Every change is proved to keep the first of these. The second is only tested.
spec fn is_sound(state: State) -> Bool { state.is_valid() and state.articles.is_indexed() }
