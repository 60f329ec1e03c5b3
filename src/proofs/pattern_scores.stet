// Lemmas for the claim that `score_matches` gives each match its score.
part of strategy

spec fn are_scorers(
  scorers: Map<Pattern, Scorer>,
  statistics: Statistics,
  sources: [Source],
) -> Bool {
  every pattern, scorer in scorers {
    overall = pattern_totals(statistics, sources, pattern)
    scorer.articles == overall.articles
      and scorer.total_length == overall.total_length
      and scorer.rarity == rarity_of(overall.articles, overall.with_word)
  }
}

spec fn gain(scorers: Map<Pattern, Scorer>, scan: Scan, pattern: Pattern) -> Int {
  scorer = scorers.get(pattern) else return 0
  places = scan.places.get(pattern) else return 0
  bm25(scorer.rarity, scorer.articles, scorer.total_length, places.size, scan.words.size)
}

spec fn sum_of_gains(scorers: Map<Pattern, Scorer>, scan: Scan) -> Int {
  opaque

  scan.places.keys().sum(pattern => gain(scorers, scan, pattern))
}

// The code adds up over the patterns that it found, and the spec over those that are wanted.
proof fn gains_add_up(
  statistics: Statistics,
  sources: [Source],
  expression: Expression,
  scorers: Map<Pattern, Scorer>,
  scan: Scan,
) {
  require are_scorers(scorers, statistics, sources)
  require every pattern: Pattern { scorers.has(pattern) == expression.wanted().has(pattern) }
  require every pattern in expression.wanted() { scan.covers(pattern) }

  claim sum_of_gains(scorers, scan) == sum_of_scores(statistics, sources, expression, scan.words)

  same_amounts_add_alike(
    scan.places.keys(),
    pattern => gain(scorers, scan, pattern),
    without_repeats(expression.wanted()),
    pattern => pattern_score(pattern_totals(statistics, sources, pattern), scan.words, pattern),
  )
}

// A sum doesn't depend on its order, or on the items that add nothing.
proof fn same_amounts_add_alike<T: Exact>(a: [T], in_a: fn(T) -> Int, b: [T], in_b: fn(T) -> Int) {
  require a.all_distinct(item => item), b.all_distinct(item => item)
  require every item in a {
    in_a(item) == if b.has(item) { in_b(item) } else { 0 }
  }

  require every item in b { a.has(item) or in_b(item) == 0 }
  decreases a.size

  claim a.sum(in_a) == b.sum(in_b)

  if a.last() is some(last) {
    if b.find_where(item => item == last) is some(at) {
      distinct_without(b, at, item => item)
      same_amounts_add_alike(a[..a.size - 1], in_a, b.without(at), in_b)
    } else {
      same_amounts_add_alike(a[..a.size - 1], in_a, b, in_b)
    }
  }
}
