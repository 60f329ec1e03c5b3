// Cuts a query's matches into pages. A page starts after a match and not at a count of them, and no
// two matches rank equally, so a position means the same whatever the pages' sizes, and on any
// shard.
import ./articles { ArticleId }

pub type PageSize = Int where 1 <= it <= 1000

pub data Match { article: ArticleId, score: Size }

// What a page has left: none of it scores above `bound`, and it continues after `position`.
pub data Rest { bound: Size, position: Match }

pub data Page { matches: List<Match>, rest: Rest? }

// The order that the protocol promises: a higher score first, and then a lower article number.
pub spec fn is_ahead(a: Match, b: Match) -> Bool {
  a.score > b.score or (a.score == b.score and a.article < b.article)
}

pub spec fn is_past(position: Match?, candidate: Match) -> Bool {
  position is not some(last) or is_ahead(last, candidate)
}

fn Match.rank(self) -> (Int, Int) { (-@score, @article) }

pub spec fn is_ranking(matches: [Match]) -> Bool {
  every j in 0..matches.size {
    every i in 0..j { is_ahead(matches[i], matches[j]) }
  }
}

fn ranking_after(scores: Map<ArticleId, Size>, position: Match?) -> List<Match> {
  claim is_ranking(result)
  claim every found in result {
    scores.get(found.article) == found.score and is_past(position, found)
  }

  claim every article, score in scores {
    if is_past(position, Match { article, score }) { result.has(Match { article, score }) }
  }

  var matches = List<Match>()
  for article, score in scores {
    invariant matches.all_distinct(it => it.article)

    candidate = Match { article, score }
    if position is not some(last) or last.rank() < candidate.rank() { matches.push(candidate) }
  }

  matches.sort_with((a, b) => a.rank() < b.rank())
  matches
}

// Returns the best matches after `position`, or from the start if that's none.
pub fn page_of(scores: Map<ArticleId, Size>, position: Match?, size: PageSize) -> Page {
  claim is_page(result, position, size, article => scores.get(article))

  matches = ranking_after(scores, position)
  if matches.size <= size { return Page { matches, rest: none } }

  rest = Rest { bound: matches[size].score, position: matches[size - 1] }
  Page { matches: copy matches[..size], rest }
}

// Whether these are the best matches after the position. `score_of` is none for an article that
// isn't a match.
pub spec fn is_page(
  page: Page,
  position: Match?,
  size: Int,
  score_of: fn(ArticleId) -> Int?,
) -> Bool {
  // A page has only real matches from after the position, best first, and none twice.
  shows_matches = is_ranking(page.matches)
    and page.matches.size <= size
    and every shown in page.matches {
      score_of(shown.article) == shown.score and is_past(position, shown)
    }

  // Every other match after the position is still to come, and is within the bound.
  skips_none = every other: Match {
    is_match = score_of(other.article) == other.score
    if is_match and is_past(position, other) and not page.matches.has(other) {
      page.rest is some(rest) and is_ahead(rest.position, other) and other.score <= rest.bound
    }
  }

  // Only the last page may be short, and the bound is the score of a match that's still to come.
  has_true_rest = if page.rest is some(rest) {
    page.matches.size == size and page.matches.last() == rest.position and any article: ArticleId {
      score_of(article) == rest.bound
        and is_ahead(rest.position, Match { article, score: rest.bound })
    }
  } else {
    true
  }

  shows_matches and skips_none and has_true_rest
}
