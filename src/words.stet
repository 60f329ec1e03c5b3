// Splits text into words. Articles, queries and summaries all have to agree on these, on every
// shard, so changing them means sending articles again, and a new Splitting.
import unicode

const max_word_size = 200

// An edition splits queries as it did when it was made, so neither of these may ever change. v2
// adds `respaced` and `plain_spelling`.
pub type Splitting = v1 | v2

// Articles and new editions get this one.
pub const latest: Splitting = :v2

// A word is a run of letters and digits, without its case or accents. Only the start of a very long
// one is kept, such as a gene sequence.
pub fn words_of(text: Str, splitting: Splitting = latest) -> List<Text> {
  var words = List<Text>(), word = ""
  for c in normalized(text, splitting).chars {
    if is_word_char(c) {
      folded = unicode.fold_char(c)
      if splitting is :v2 and plain_spelling(folded) is some(plain) {
        word.add(plain)
      } else {
        word.push_char(folded)
      }
    } else if not is_ignored(c) {
      end_word(edit word, edit words)
    }
  }

  end_word(edit word, edit words)
  words
}

// Whether some splitting could have made this word. Saved articles keep the words of v1, which can
// also make all that v2 can.
pub fn is_word(text: Str) -> Bool { words_of(text, :v1) == [text] }

// NFKD would spell ™ and ℠ as letters, which would join the name before them, so they become spaces
// first. ASCII needs no step, which saves time on the millions of words in a summary.
fn normalized(text: Str, splitting: Splitting) -> Text {
  if text.is_ascii() { return text }
  match splitting {
    :v1 => unicode.nfkd(text.replace("™", " ").replace("℠", " "))
    :v2 => unicode.nfkd(respaced(text))
  }
}

// Drops invisible joiners, and puts a space where NFKD would run two words together.
fn respaced(text: Str) -> Text {
  var spaced = "", follows_digit = false
  for c in text.chars {
    if c is '\u{200c}' | '\u{200d}' | '\u{2060}' | '\u{feff}' { continue }
    if follows_digit and is_superscript_or_fraction(c) { spaced.push(' ') }
    spaced.push_char(if c is '™' | '℠' | 'Ⓡ' | '🅪' | '🅫' | '🅬' { ' ' } else { c })
    follows_digit = c is '0'..='9'
  }

  spaced
}

fn is_superscript_or_fraction(c: Char) -> Bool {
  c is '⁰' | '¹' | '²' | '³' | '⁴'..='⁹' | '¼' | '½' | '¾' | '\u{2150}'..='\u{215f}' | '\u{2189}'
}

// NFKD leaves these letters whole.
table plain_spelling(letter: Char) -> Str? {
  'ø'        => "o"
  'ł'        => "l"
  'đ' or 'ð' => "d"
  'ħ'        => "h"
  'ı'        => "i"
  'ß'        => "ss"
  'æ'        => "ae"
  'œ'        => "oe"
  'þ'        => "th"
  else       => none
}

fn is_word_char(c: Char) -> Bool { unicode.is_letter(c) or unicode.is_digit(c) }

// Accents and soft hyphens don't end a word.
fn is_ignored(c: Char) -> Bool {
  c == '\u{ad}' or unicode.category(c) is :nonspacing_mark | :spacing_mark | :enclosing_mark
}

fn end_word(edit word: Text, edit words: List<Text>) {
  if not word.is_empty() { words.push(word.first_bytes(max_word_size)) }
  word.clear()
}
