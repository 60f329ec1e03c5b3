// Splits text into words. Articles, queries and summaries all have to agree on these, on every
// shard, so changing them means loading every shard's articles again.
import unicode

const max_word_size = 200

// A word is a run of letters and digits, without its case or accents. Only the start of a very long
// one is kept, such as a gene sequence.
pub fn words_of(text: Str) -> List<Text> {
  var words = List<Text>(), word = ""
  for c in normalized(text).chars {
    if is_word_char(c) {
      word.push_char(unicode.fold_char(c))
    } else if not is_ignored(c) {
      end_word(edit word, edit words)
    }
  }

  end_word(edit word, edit words)
  words
}

// Whether `words_of` could have made this word.
pub fn is_word(text: Str) -> Bool { words_of(text) == [text] }

// NFKD would spell ™ and ℠ as letters, which would join the name before them, so they become spaces
// first. ASCII needs neither step, which saves time on the millions of words in a summary.
fn normalized(text: Str) -> Text {
  if text.is_ascii() { return text }
  unicode.nfkd(text.replace("™", " ").replace("℠", " "))
}

fn is_word_char(c: Char) -> Bool { unicode.is_letter(c) or unicode.is_digit(c) }

// Accents and soft hyphens don't end a word.
fn is_ignored(c: Char) -> Bool {
  c == '\u{ad}' or unicode.category(c) is :nonspacing_mark | :spacing_mark | :enclosing_mark
}

fn end_word(edit word: Text, edit words: List<Text>) {
  if not word.is_empty() { words.push(word.first_bytes(max_word_size)) }
  word.clear()
}
