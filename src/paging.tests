fn scores_of(pairs: [(ArticleId, Size)]) -> Map<ArticleId, Size> { Map.of(pairs, pair => pair) }

test "a page can end between two matches with the same score" {
  scores = scores_of([(9, 5), (4, 5), (2, 0), (7, 8)])
  first = page_of(scores, none, 2)
  expect first.matches.map(it => it.article) == [7, 4]
  expect first.rest == Rest { bound: 5, position: Match { article: 4, score: 5 } }

  second = page_of(scores, first.rest?.position, 2)
  expect second.matches.map(it => it.article) == [9, 2] and second.rest is none
}

test "no matches make one empty page" {
  expect page_of(Map(), none, 1) == Page { matches: [], rest: none }
}

// Follows the positions to the end. A page's size may depend on how many matches have been shown.
fn read_to_end(scores: Map<ArticleId, Size>, size_after: fn(Size) -> PageSize) -> List<Match> {
  var shown = List<Match>(), position: Match? = none
  loop {
    page = page_of(scores, position, size_after(shown.size))
    shown.extend(page.matches)
    position = (page.rest else return shown).position
  }
}

test "pages of any sizes add up to the whole ranking" (pairs: List<(ArticleId, Size)>, step: u8) {
  scores = scores_of(pairs)
  ranking = scores.keys().sorted().sorted_by(article => -(scores.get(article) else panic("a key")))
  shown = read_to_end(scores, count => 1 + (count * Int(step)) % 3)
  expect shown.map(it => it.article) == ranking
  expect shown.all(it => scores.get(it.article) == it.score)
}
