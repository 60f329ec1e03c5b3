fn summary_of(articles: ArticleCount, total_length: TotalLength, lines: [Str]) -> Summary {
  var builder = Builder(articles, total_length)
  for line in lines { builder.add_line(line) }
  builder.finish()
}

test "a summary gives each word's count, and 0 for any other" (texts: List<Text>, other: Text) {
  listed = Set.of(texts.flat_map(text => words.words_of(text))).keys().sorted()
  var builder = Builder(max_articles, if listed.is_empty() { 0 } else { max_total_length })
  for at, word in listed { builder.add(word, at + 1) }

  summary = builder.finish()
  for at, word in listed { expect summary.articles_with(word) == at + 1 }
  if not listed.has(other) { expect summary.articles_with(other) == 0 }
}

test "words that begin alike are told apart" {
  summary = summary_of(20, 99, ["p 1", "p5 12", "p53 3", "β 4", "βγ 5"])
  counts = ["o", "p", "p5", "p52", "p53", "p531", "β", "βγ", "γ"].map(
    word => Int(summary.articles_with(word))
  )
  expect counts == [0, 1, 12, 0, 3, 0, 4, 5, 0]
}

type Letter = a | b | z
type Letters = List<Letter> where 1 <= it.size <= 3
type SmallCount = Int where 1 <= it <= 9

fn spelled(letters: Letters) -> Text {
  letters.map(letter => letter.name).join("").replace("z", "β")
}

test "a prefix's commonest word has the highest total over the summaries" (
  shards: List<Map<Letters, SmallCount>>,
  prefix: Letters,
) {
  var totals = Map<Letters, Int>(), summaries = List<Frozen<Summary>>()
  for counts in shards {
    for letters, count in counts { totals.get_or_insert(letters, 0) += count }
    lines = counts.map((letters, count) => "{spelled(letters)} {count}").sorted()
    summaries.push(Frozen.of(summary_of(9, 9 * lines.size, lines.map(line => line[..]))))
  }

  for size in 1..=prefix.size {
    highest = totals.filter((letters, _) => letters.starts_with(prefix[..size])).values().max()
    expect commonest_count(summaries, spelled(copy prefix[..size])) == (highest else 0)
  }
}

test "that word needn't be the commonest in any one summary" {
  summaries = [
    Frozen.of(summary_of(9, 99, ["o 9", "p 5", "p53 3", "q 9"])),
    Frozen.of(summary_of(0, 0, [])),
    Frozen.of(summary_of(9, 99, ["p5 5", "p53 4"])),
  ]

  counts = ["a", "p", "p53", "p531", "q", "z"].map(prefix => commonest_count(summaries, prefix))
  expect counts == [0, 7, 7, 0, 9, 0]
}

test "counts that no articles could have are refused" {
  expect summary_of(2, 4, ["a 2", "b 2"]) succeeds
  expect summary_of(2, 0, []) succeeds

  line = each("a 1", "A 1", "0 1", "b-c 1", "b 0", "b 3", "b -1", "b", "b 1 1", "", "b\nc 1")
  expect summary_of(2, 9, ["a 2", line]) fails :bad_summary
  expect summary_of(2, 3, ["a 2", "b 2"]) fails :bad_summary
  expect summary_of(2, 3, []) fails :bad_summary

  var builder = Builder(2, 9)
  expect builder.add_line([0xff, ' ', '1']) fails :bad_summary
}

test "the digest covers every count, and not how it was written" {
  digest = summary_of(2, 4, ["a 2"]).digest
  expect summary_of(2, 4, ["a 02"]).digest == digest
  expect summary_of(3, 4, ["a 2"]).digest != digest
  expect summary_of(2, 5, ["a 2"]).digest != digest
  expect summary_of(2, 4, ["a 1"]).digest != digest
  expect summary_of(2, 4, ["b 2"]).digest != digest
}
