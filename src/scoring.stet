// BM25, with k1 = 1.2 and b = 0.75. Scores are whole billionths, and no float is used, so every
// machine works out exactly the same one, whatever order it adds a query's words in.
import ./articles { Length }
import ./statistics { max_shards }
import ./summary { max_articles, max_total_length }

const billion = 1_000_000_000
const ln_2_in_trillionths = 693_147_180_560

// The binary places of a logarithm, and of the ratio that it's worked out from.
const log_places = 40
const ratio_places = 60

// Counts over all of an edition's shards.
pub type OverallCount = Int where 0 <= it <= max_shards * max_articles
pub type OverallLength = Int where 0 <= it <= max_shards * max_total_length

// All that a score may know about a word, apart from the article itself. Nothing in it says which
// shard is asking.
pub data WordStatistics {
  articles: OverallCount,
  total_length: OverallLength,
  articles_with_word: OverallCount,
} where articles_with_word <= articles

// In billionths. The rarest possible word has ln(2 * 256 * 10^10), which is under 30.
pub type Rarity = Int where 0 <= it <= 30 * billion

// Scores one word in many articles.
pub type Scorer {
  pub readonly rarity: Rarity,
  pub readonly articles: OverallCount,
  pub readonly total_length: OverallLength,
}

pub fn Scorer.new(statistics: WordStatistics) -> Scorer {
  claim result.articles == statistics.articles and result.total_length == statistics.total_length
  claim result.rarity == rarity_of(statistics.articles, statistics.articles_with_word)
  claim never panics

  WordStatistics { articles, total_length, articles_with_word } = statistics

  // This is ln(1 + (articles - with_word + 0.5) / (with_word + 0.5)), which is never negative.
  rarity = ln_of_ratio(2 * articles + 2, 2 * articles_with_word + 1)
  Scorer { rarity, articles, total_length }
}

// What the word adds to the score of an article that has it.
pub fn Scorer.score(self, occurrences: Length, length: Length) -> Size {
  require occurrences > 0, @total_length > 0

  claim result == bm25(@rarity, @articles, @total_length, occurrences, length)

  // Repeating a word can't lift an article without limit, and nothing can overflow.
  claim result * 10 <= @rarity * 22
  claim never panics

  // BM25's fraction, with its top and bottom multiplied by 10 * total_length.
  weighted = i128(occurrences) * @total_length
  damping = 3 * i128(@total_length) + 9 * i128(length) * @articles
  Size(@rarity * 22 * weighted / (10 * weighted + damping))
}

// In billionths. Squaring a number from 1 to 2 doubles its logarithm, which gives that one's next
// binary digit.
fn ln_of_ratio(top: Int, bottom: Int) -> Rarity {
  require 0 < bottom <= top < 1 << 43
  claim never panics
  claim terminates

  var log_2 = 0, divisor = i128(bottom)
  while top >= 2 * divisor {
    invariant 0 <= log_2 <= 42 and 1 << log_2 <= divisor <= top

    divisor *= 2
    log_2 += 1
  }

  var ratio = u64((i128(top) << ratio_places) / divisor)
  for place in 0..log_places {
    invariant 0 <= log_2 < 43 << place and ratio < 2 << ratio_places

    square = u64((i128(ratio) * ratio) >> ratio_places)
    has_reached_two = square >= 2 << ratio_places
    ratio = if has_reached_two { square / 2 } else { square }
    log_2 = 2 * log_2 + Int(has_reached_two)
  }

  Rarity((i128(log_2) * ln_2_in_trillionths / 1000) >> log_places)
}

// ## What the claims mean

// The logarithm is the code's own. A proof needs only that it depends on nothing but these counts.
pub spec fn rarity_of(articles: Int, with_word: Int) -> Int {
  opaque
  if 0 <= with_word <= articles <= max_shards * max_articles {
    ln_of_ratio(2 * articles + 2, 2 * with_word + 1)
  } else {
    0
  }
}

// rarity * times * (k1 + 1) / (times + k1 * (1 - b + b * length / average length)), rounded down.
pub spec fn bm25(rarity: Int, articles: Int, total_length: Int, times: Int, length: Int) -> Int {
  opaque
  top = rarity * times * 220 * total_length
  bottom = 100 * times * total_length + 30 * total_length + 90 * length * articles
  if bottom > 0 { top / bottom } else { 0 }
}

// Having a word more often never counts against an article, and padding it out never helps it.
pub proof fn score_is_fair(
  scorer: Scorer,
  times: Length,
  length: Length,
  more_times: Length,
  shorter: Length,
) {
  require 0 < times <= more_times, shorter <= length, scorer.total_length > 0

  claim scorer.score(times, length) <= scorer.score(more_times, length)
  claim scorer.score(times, length) <= scorer.score(times, shorter)

  weight = scorer.rarity * 220 * scorer.total_length
  damping = 30 * scorer.total_length + 90 * length * scorer.articles
  fraction_rises(weight, 100 * scorer.total_length, damping, times, more_times)
}

proof fn fraction_rises(weight: Int, slope: Int, damping: Int, x: Int, y: Int) {
  require weight >= 0, slope > 0, damping >= 0, 0 < x <= y

  claim weight * x / (slope * x + damping) <= weight * y / (slope * y + damping)

  quotient = weight * x / (slope * x + damping)

  // From x to y, the dividend grows at least as fast as the divisor times that quotient.
  prove weight - quotient * slope >= 0

  // The quotient for x, times the divisor for y, is still within the dividend for y.
  prove quotient * (slope * y + damping) <= weight * y
}
