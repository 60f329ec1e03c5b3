// Scores this shard's articles against an edition.
import ./articles { ArticleId }
import ./paging { Match, Page, PageSize }
import ./refusal { Refusal }
import ./scoring { Scorer, WordStatistics }
import ./state { State }
import ./statistics { Edition, Name }
import ./summary { Summary, digest_of }
import ./words

// `tag` ties a position to an edition's statistics and a query's words. Any other ranking would put
// different matches before it.
pub data Position { after: Match, tag: Text }

pub data Query { edition: Name, size: PageSize, position: Position?, text: Text }

// `tag` is for the position that follows the page.
pub data Answer { fingerprint: Text, tag: Text, page: Page }

// An article matches if it has any of the query's words. A repeated word counts once.
pub fn answer(state: State, query: Query) -> Answer {
  edition = state.statistics.edition(query.edition) else fail Refusal.no_edition
  query_words = Set.of(words.words_of(query.text)).keys().sorted()
  tag = digest_of("{edition.fingerprint} {query_words.join(" ")}")
  if query.position is some(position) and position.tag != tag { fail Refusal.wrong_position }

  scores = score_articles(state, edition, query_words)
  page = paging.page_of(scores, query.position?.after, query.size)
  Answer { fingerprint: edition.fingerprint, tag, page }
}

// The articles are read as they were at the revision that the edition's own summary describes.
fn score_articles(state: State, edition: Edition, query_words: [Text]) -> Map<ArticleId, Size> {
  own = edition.sources.first_where(source => source.shard == state.own_name())
    else panic("an edition is refused unless it includes this shard")
  summaries = edition.sources.map(source => state.statistics.summary(source))
  var scores = Map<ArticleId, Size>()
  for word in query_words {
    scorer = Scorer(overall_statistics(summaries, word))
    for posting in state.articles.postings(word, own.number) {
      scores.get_or_insert(posting.article, 0) += scorer.score(posting.occurrences, posting.length)
    }
  }

  scores
}

// This shard's summary counts just as a peer's does.
fn overall_statistics(summaries: [Frozen<Summary>], word: Str) -> WordStatistics {
  WordStatistics {
    articles: summaries.sum(summary => Int(summary.articles)),
    total_length: summaries.sum(summary => Int(summary.total_length)),
    articles_with_word: summaries.sum(summary => Int(summary.articles_with(word))),
  }
}
