// Cuts a query's matches into pages. A page starts after a match and not at a count of them, and no
// two matches rank equally, so a position means the same whatever the pages' sizes, and on any
// shard.
import ./articles { ArticleId }

pub type PageSize = Int where 1 <= it <= 1000

pub data Match { article: ArticleId, score: Size }

// What a page has left: none of it scores above `bound`, and it continues after `position`.
pub data Rest { bound: Size, position: Match }

pub data Page { matches: List<Match>, rest: Rest? }

// The order that the protocol promises: a higher score first, and then a lower article number.
pub spec fn is_ahead(a: Match, b: Match) -> Bool {
  a.score > b.score or (a.score == b.score and a.article < b.article)
}

pub spec fn is_past(position: Match?, candidate: Match) -> Bool {
  position is not some(last) or is_ahead(last, candidate)
}

fn Match.rank(self) -> (Int, Int) { (-@score, @article) }

pub spec fn is_ranking(matches: [Match]) -> Bool {
  every j in 0..matches.size {
    every i in 0..j { is_ahead(matches[i], matches[j]) }
  }
}

fn ranking_after(scores: Map<ArticleId, Size>, position: Match?) -> List<Match> {
  claim is_ranking(result)
  claim every found in result {
    scores.get(found.article) == found.score and is_past(position, found)
  }

  claim every article, score in scores {
    if is_past(position, Match { article, score }) { result.has(Match { article, score }) }
  }

  var matches = List<Match>()
  for article, score in scores {
    invariant matches.all_distinct(it => it.article)

    candidate = Match { article, score }
    if position is not some(last) or last.rank() < candidate.rank() { matches.push(candidate) }
  }

  matches.sort_with((a, b) => a.rank() < b.rank())
  matches
}

// Returns the best matches after `position`, or from the start if that's none.
pub fn page_of(scores: Map<ArticleId, Size>, position: Match?, size: PageSize) -> Page {
  // A page has only real matches from after the position, best first, and none twice.
  claim every shown in result.matches {
    scores.get(shown.article) == shown.score and is_past(position, shown)
  }

  claim is_ranking(result.matches)

  // Every other match after the position is still to come, and is within the bound.
  claim every article, score in scores {
    candidate = Match { article, score }
    if is_past(position, candidate) and not result.matches.has(candidate) {
      result.rest is some(rest) and is_ahead(rest.position, candidate) and score <= rest.bound
    }
  }

  // Only the last page may be short, and the bound is the score of a match that's still to come.
  claim result.matches.size <= size
  claim if result.rest is some(rest) {
    result.matches.size == size
      and rest.position == result.matches[size - 1]
      and any article, score in scores {
        score == rest.bound and is_ahead(rest.position, Match { article, score })
      }
  }

  matches = ranking_after(scores, position)
  if matches.size <= size { return Page { matches, rest: none } }

  rest = Rest { bound: matches[size].score, position: matches[size - 1] }
  Page { matches: copy matches[..size], rest }
}
