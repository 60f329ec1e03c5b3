// BM25 as the textbooks give it.
fn textbook_score(statistics: WordStatistics, occurrences: Int, length: Int) -> F64 {
  all = F64(statistics.articles)
  with_word = F64(statistics.articles_with_word)
  average_length = F64(statistics.total_length) / all
  rarity = (1.0 + (all - with_word + 0.5) / (with_word + 0.5)).ln()
  damping = 1.2 * (0.25 + 0.75 * F64(length) / average_length)
  rarity * F64(occurrences) * 2.2 / (F64(occurrences) + damping)
}

fn expect_textbook_score(statistics: WordStatistics, occurrences: Length, length: Length) {
  score = Scorer(statistics).score(occurrences, length)
  expect (F64(score) - textbook_score(statistics, occurrences, length) * 1e9).abs() < 4.0
}

test "a score is within four billionths of the textbook's" (
  counts: [OverallCount; 2],
  total_length: OverallLength,
  lengths: [Length; 2],
) {
  if counts.has(0) or lengths.has(0) or total_length == 0 { return }
  statistics = WordStatistics {
    articles: max(counts[0], counts[1]),
    total_length,
    articles_with_word: min(counts[0], counts[1]),
  }

  expect_textbook_score(statistics, min(lengths[0], lengths[1]), max(lengths[0], lengths[1]))
}

test "that holds at the smallest and largest counts" {
  articles = each(1, 1000, max_shards * max_articles)
  statistics = WordStatistics {
    articles,
    total_length: each(1, 200_000, max_shards * max_total_length),
    articles_with_word: each(0, 1, articles),
  }

  expect_textbook_score(statistics, each(1, 1_000_000), 1_000_000)
  expect_textbook_score(statistics, 1, 1)
}

// Shards of different releases have to agree to the last digit.
test "the arithmetic doesn't change" {
  statistics = WordStatistics { articles: 1000, total_length: 200_000, articles_with_word: 10 }
  expect Scorer(statistics).score(3, 150) == 7_566_969_772
}

test "a word never counts for more because more articles have it" (counts: [OverallCount; 3]) {
  [rare, common, articles] = counts.sorted() else panic("there are three")
  for with_word in [min(rare + 1, common), common] {
    expect Scorer(WordStatistics {
      articles,
      total_length: 1,
      articles_with_word: with_word,
    }).rarity
      <= Scorer(WordStatistics { articles, total_length: 1, articles_with_word: rare }).rarity
  }
}
