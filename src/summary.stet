// What a shard tells the others about its articles: how many there are, how many words they have in
// all, and how many of them have each word.
import codec
import sha256
import server/store
import ./refusal { Refusal }
import ./words

pub const max_articles = 10_000_000_000
pub const max_total_length = 100_000_000_000_000

// That's room for over two million words, and fits in one row of the store.
pub const max_listing_size = 32 << 20

pub type ArticleCount = Int where 0 <= it <= max_articles
pub type TotalLength = Int where 0 <= it <= max_total_length

// `listing` has a line `word count` for each word, in byte order. It's the same on the wire, on
// disk and in memory, where it takes a fraction of the room that a Map would.
//
// Two summaries have the same `digest` only if they say the same.
pub type Summary {
  pub readonly articles: ArticleCount,
  pub readonly total_length: TotalLength,
  pub readonly listing: Text,
  pub readonly digest: Text,
}

pub Summary is store.Row

// Returns the number of articles that have the word, by a binary search of the listing.
pub fn Summary.articles_with(self, word: Str) -> ArticleCount {
  // Both ends are always at the start of a line.
  var low: Size = 0, high = @listing.size
  while low < high {
    middle = (low + high) / 2
    start = if @listing.bytes[..middle].find_last('\n') is some(at) { at + 1 } else { 0 }
    (line, _) = @listing[start..].cut('\n')
    (listed, count) = parse_line(line) else panic("a Builder wrote the line")
    if listed == word { return count }
    if listed < word { low = start + line.size + 1 } else { high = start }
  }

  0
}

fn parse_line(line: Str) -> (Str, ArticleCount)? {
  (word, count) = line.cut(' ')
  (word, try ArticleCount.of(try (try count).parse_digits(10)))
}

pub spec fn is_digest(text: [u8]) -> Bool {
  text.size == 32 and every byte in text { byte is '0'..='9' | 'a'..='f' }
}

pub fn digest_of(text: Str) -> Text {
  claim is_digest(result)

  codec.hex(sha256.sha256(text)[..16])
}

// The only way to make a Summary. It refuses counts that no set of articles could have.
pub type Builder {
  articles: ArticleCount,
  total_length: TotalLength,
  listing: Text = "",
  last_word: Text = "",
  sum_of_counts: TotalLength = 0,
}

pub fn Builder.new(articles: ArticleCount, total_length: TotalLength) -> Builder {
  Builder { articles, total_length }
}

// The words have to come in byte order.
pub fn Builder.add(edit self, word: Str, count: ArticleCount) {
  is_possible = 1 <= count <= @articles and @sum_of_counts + count <= @total_length
  if not (is_possible and @last_word < word and words.is_word(word)) { fail Refusal.bad_summary }

  line = "{word} {count}\n"
  if @listing.size + line.size > max_listing_size { fail Refusal.too_long }
  @listing.add(line)
  @last_word = word
  @sum_of_counts += count
}

pub fn Builder.add_line(edit self, line: [u8]) {
  text = line.utf8() else fail Refusal.bad_summary
  (word, count) = parse_line(text) else fail Refusal.bad_summary
  @add(word, count)
}

pub fn Builder.finish(take self) -> Summary {
  if @total_length > 0 and @listing.is_empty() { fail Refusal.bad_summary }
  digest = digest_of("{@articles} {@total_length} {digest_of(@listing)}")
  Summary { articles: @articles, total_length: @total_length, listing: take @listing, digest }
}
