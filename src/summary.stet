// What a shard tells the others about its articles: how many there are, how many words they have in
// all, and how many of them have each word.
import codec
import sha256
import server/store
import ./merge { Merge }
import ./refusal { Refusal }
import ./words

pub const max_articles = 10_000_000_000
pub const max_total_length = 100_000_000_000_000

// That's room for over two million words, and fits in one row of the store.
pub const max_listing_size = 32 << 20

pub type ArticleCount = Int where 0 <= it <= max_articles
pub type TotalLength = Int where 0 <= it <= max_total_length

// `listing` has a line `word count` for each word, in byte order. It's the same on the wire, on
// disk and in memory, where it takes a fraction of the room that a Map would.
//
// Two summaries have the same `digest` only if they say the same.
pub type Summary {
  pub readonly articles: ArticleCount,
  pub readonly total_length: TotalLength,
  pub readonly listing: Text,
  pub readonly digest: Text,
}

pub Summary is store.Row

// Returns the number of articles that have the word.
pub fn Summary.articles_with(self, word: Str) -> ArticleCount {
  claim if is_listing(@listing, @articles) { result == listed_count(@listing, word) }
  claim terminates

  start = @skip_words_before(word)
  if start == @listing.size { return 0 }
  (line, _) = @listing[start..].cut('\n')
  (listed, count) = parse_line(line) else panic("a Builder wrote the line")
  if listed == word { count } else { 0 }
}

// Returns where the lines of earlier words end, by a binary search of the listing.
fn Summary.skip_words_before(self, word: Str) -> Size {
  claim if is_listing(@listing, @articles) { is_boundary_between(@listing, word, result, result) }
  claim terminates

  var low: Size = 0, high = @listing.size
  while low < high {
    invariant high <= @listing.size
    invariant if is_listing(@listing, @articles) { is_boundary_between(@listing, word, low, high) }

    middle = (low + high) / 2
    start = if @listing.bytes[..middle].find_last('\n') is some(at) { at + 1 } else { 0 }
    (line, _) = @listing[start..].cut('\n')
    (listed, _) = line.cut(' ')
    if listed < word { low = start + line.size + 1 } else { high = start }
  }

  low
}

fn parse_line(line: Str) -> (Str, ArticleCount)? {
  (word, count) = line.cut(' ')
  (word, try ArticleCount.of(try (try count).parse_digits(10)))
}

pub spec fn is_digest(text: [u8]) -> Bool {
  text.size == 32 and every byte in text { byte is '0'..='9' | 'a'..='f' }
}

// The first half of the text's SHA-256, in hex.
pub spec fn hash(text: [u8]) -> [u8] {
  opaque

  claim is_digest(result)

  codec.hex_of(sha256.sha256_of(text)[..16]).bytes
}

// Nobody knows of such a pair, and finding one would take about 2^64 tries.
pub spec fn is_collision(a: [u8], b: [u8]) -> Bool { a != b and hash(a) == hash(b) }

pub fn digest_of(text: Str) -> Text {
  claim result == hash(text)

  codec.hex(sha256.sha256(text)[..16])
}

// ## Prefixes

// Adds up each word's counts over the summaries, and returns the highest total of any that begins
// with the prefix, or 0. There may be millions, so it merges the listings and keeps no table.
pub fn commonest_count(summaries: [Frozen<Summary>], prefix: Str) -> Size {
  tested claim is_commonest(result, summaries, prefix)

  var lines = Merge()
  for summary in summaries {
    lines.add(summary.listing[summary.skip_words_before(prefix)..])
  }

  // A space comes before any byte of a word, so the lines' order is their words'.
  var word: Str = "", total: Size = 0, highest: Size = 0
  while lines.pop() is some(line) {
    (listed, count) = parse_line(line) else panic("a Builder wrote the line")
    if not listed.starts_with(prefix) { break }
    total = if listed == word { total + count } else { count }
    word = listed
    highest = max(highest, total)
  }

  highest
}

// ## Making a summary

// The only way to make a Summary. It refuses counts that no set of articles could have.
pub type Builder {
  articles: ArticleCount,
  total_length: TotalLength,
  listing: Text = "",
  last_word: Text = "",
  sum_of_counts: TotalLength = 0,
}
  claim is_listing(@listing, @articles)
  claim every at in 0..@listing.size {
    if is_line_start(@listing, at) { not @last_word.bytes.less(word_at(@listing, at)) }
  }

pub fn Builder.new(articles: ArticleCount, total_length: TotalLength) -> Builder {
  claim every word: Text { listed_count(result.listing, word) == 0 }

  Builder { articles, total_length }
}

// The words have to come in byte order.
pub fn Builder.add(edit self, word: Str, count: ArticleCount) {
  // The word gets exactly this count, and no other word's changes.
  claim if succeeds { listed_count(@listing, word) == count }
  claim every other: Text {
    if fails or other != word {
      listed_count(@listing, other) == listed_count(old @listing, other)
    }
  }

  claim @articles == old @articles and @total_length == old @total_length

  // `is_word` rules these out too, but that depends on Unicode, and the listing mustn't.
  is_one_field = not word.has(' ') and not word.has('\n')
  is_possible = 1 <= count <= @articles and @sum_of_counts + count <= @total_length
  if not (is_possible and is_one_field and @last_word < word and words.is_word(word)) {
    fail Refusal.bad_summary
  }

  line = "{word} {count}\n"
  if @listing.size + line.size > max_listing_size { fail Refusal.too_long }
  proof added_line(@listing, word, count)
  @listing.add(line)
  @last_word = word
  @sum_of_counts += count
}

pub fn Builder.add_line(edit self, line: [u8]) {
  claim if succeeds {
    line.cut(' ').1?.parse_digits(10) == listed_count(@listing, line.cut(' ').0)
  }

  text = line.utf8() else fail Refusal.bad_summary
  (word, count) = parse_line(text) else fail Refusal.bad_summary
  @add(word, count)
}

pub fn Builder.finish(take self) -> Summary {
  claim if succeeds {
    result.is_well_formed()
      and result.listing == old @listing
      and result.articles == old @articles
      and result.total_length == old @total_length
  }

  if @total_length > 0 and @listing.is_empty() { fail Refusal.bad_summary }
  digest = digest_of("{@articles} {@total_length} {digest_of(@listing)}")
  Summary { articles: @articles, total_length: @total_length, listing: take @listing, digest }
}

// ## What a listing says

spec fn is_line_start(listing: [u8], at: Int) -> Bool {
  0 <= at < listing.size and (at == 0 or listing[at - 1] == '\n')
}

spec fn line_at(listing: [u8], at: Int) -> [u8] {
  if 0 <= at <= listing.size { listing[at..].cut('\n').0 } else { [] }
}

spec fn word_at(listing: [u8], at: Int) -> [u8] { line_at(listing, at).cut(' ').0 }

spec fn count_at(listing: [u8], at: Int) -> Int {
  line_at(listing, at).cut(' ').1?.parse_digits(10) else 0
}

spec fn is_line_of(listing: [u8], at: Int, word: [u8]) -> Bool {
  is_line_start(listing, at) and word_at(listing, at) == word
}

// Neither end is inside a line. The lines before `low` have earlier words, and none from `high`
// does.
spec fn is_boundary_between(listing: [u8], word: [u8], low: Int, high: Int) -> Bool {
  (low == listing.size or is_line_start(listing, low))
    and (high == listing.size or is_line_start(listing, high))
    and every at in 0..listing.size {
      if is_line_start(listing, at) {
        if word_at(listing, at).less(word) { at < high } else { low <= at }
      }
    }
}

// The count on the word's line, or 0 if it has none.
pub spec fn listed_count(listing: [u8], word: [u8]) -> Int {
  opaque

  claim (result == 0 and every at in 0..listing.size { not is_line_of(listing, at, word) })
    or any at in 0..listing.size {
      is_line_of(listing, at, word) and result == count_at(listing, at)
    }

  found = range_list(0, listing.size).find_where(at => is_line_of(listing, at, word))
  if found is some(at) { count_at(listing, at) } else { 0 }
}

// The highest total, over these listings, of any word that begins with the prefix.
pub spec fn commonest_of(listings: [[u8]], prefix: [u8]) -> Int {
  opaque

  listed = listings.flat_map(listing => listing.parts('\n')).map(line => line.cut(' ').0)
  totals = listed
    .filter(word => prefix.is_prefix_of(word))
    .map(word => listings.sum(listing => listed_count(listing, word)))
  highest_of(totals)
}

spec fn highest_of(counts: [Int]) -> Int {
  last = counts.last() else return 0
  max(highest_of(counts[..counts.size - 1]), last)
}

spec fn is_commonest(count: Int, summaries: [Frozen<Summary>], prefix: [u8]) -> Bool {
  not summaries.all(summary => summary.is_well_formed())
    or count == commonest_of(summaries.map(summary => summary.listing.bytes), prefix)
}

// What's tested of `commonest_count`. The proofs about FIND's scores take it as their condition.
pub spec fn finds_commonest() -> Bool {
  every summaries: List<Frozen<Summary>> {
    every prefix: Text {
      if commonest_count(summaries, prefix) returns count { is_commonest(count, summaries, prefix) }
    }
  }
}

// Whole lines, in order of their words, with counts that so many articles could have.
pub spec fn is_listing(listing: [u8], articles: Int) -> Bool {
  (listing.size == 0 or listing[listing.size - 1] == '\n')
    and (every at in 0..listing.size {
      if is_line_start(listing, at) { 1 <= count_at(listing, at) <= articles }
    })
    and every later in 0..listing.size {
      every at in 0..later {
        if is_line_start(listing, at) and is_line_start(listing, later) {
          word_at(listing, at).less(word_at(listing, later))
        }
      }
    }
}

pub spec fn Summary.is_well_formed(self) -> Bool {
  is_listing(@listing, @articles) and @digest == hash(@digested())
}

spec fn Summary.digested(self) -> [u8] {
  signed_decimal(@articles) + " " + signed_decimal(@total_length) + " " + hash(@listing)
}

pub spec fn Summary.has_counts_of(self, other: Summary) -> Bool {
  @articles == other.articles and @total_length == other.total_length and @listing == other.listing
}

pub spec fn Summary.collides_with(self, other: Summary) -> Bool {
  is_collision(@digested(), other.digested()) or is_collision(@listing, other.listing)
}

// A digest depends on every count.
pub proof fn digest_covers_counts(a: Summary, b: Summary) {
  require a.is_well_formed(), b.is_well_formed()

  claim if not a.collides_with(b) { (a.digest == b.digest) == a.has_counts_of(b) }
}

// A line that's added at the end leaves the others as they were.
proof fn added_line(listing: [u8], word: [u8], count: ArticleCount) {
  require listing.size == 0 or listing[listing.size - 1] == '\n'
  require not word.has(' '), not word.has('\n')

  spec longer = listing + word + " " + signed_decimal(count) + "\n"
  claim every at in 0..longer.size {
    is_line_start(longer, at) == (is_line_start(listing, at) or at == listing.size)
  }

  claim every at in 0..listing.size { line_at(longer, at) == line_at(listing, at) }
  claim word_at(longer, listing.size) == word and count_at(longer, listing.size) == count
}
