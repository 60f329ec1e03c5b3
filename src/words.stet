// Splits text into words. Articles, queries and summaries all have to agree on these, on every
// shard, so changing them means sending articles again, and a new Splitting.
import unicode

const max_word_size = 200

// An edition splits queries as it did when it was made, so none of these may ever change. v2 adds
// `respaced` and `plain_spelling`, and v3 adds `greek_name`.
pub type Splitting = v1 | v2 | v3

// Articles and new editions get this one.
pub const latest: Splitting = :v3

// A word is a run of letters and digits, without its case or accents. Only the start of a very long
// one is kept, such as a gene sequence.
pub fn words_of(text: Str, splitting: Splitting = latest) -> List<Text> {
  var words = List<Text>(), word = ""
  for c in normalized(text, splitting).chars {
    if is_word_char(c) {
      folded = unicode.fold_char(c)
      if respelling(folded, splitting) is some(letters) {
        word.add(letters)
      } else {
        word.push_char(folded)
      }
    } else if not is_ignored(c) {
      end_word(edit word, edit words)
    }
  }

  end_word(edit word, edit words)
  words
}

// Whether some splitting could have made this word. Saved articles keep the words of v1, which can
// also make all that the later ones can.
pub fn is_word(text: Str) -> Bool { words_of(text, :v1) == [text] }

// NFKD would spell ™ and ℠ as letters, which would join the name before them, so they become spaces
// first. ASCII needs no step, which saves time on the millions of words in a summary.
fn normalized(text: Str, splitting: Splitting) -> Text {
  if text.is_ascii() { return text }
  match splitting {
    :v1 => unicode.nfkd(text.replace("™", " ").replace("℠", " "))
    :v2 | :v3 => unicode.nfkd(respaced(text))
  }
}

// Drops invisible joiners, and puts a space where NFKD would run two words together.
fn respaced(text: Str) -> Text {
  var spaced = "", follows_digit = false
  for c in text.chars {
    if is_invisible(c) { continue }
    if follows_digit and is_superscript_or_fraction(c) { spaced.push(' ') }
    spaced.push_char(if c is '™' | '℠' | 'Ⓡ' | '🅪' | '🅫' | '🅬' { ' ' } else { c })
    follows_digit = c is '0'..='9'
  }

  spaced
}

// Drops the invisible joiners, unless this splitting has them end a word.
pub fn without_skipped(text: Str, splitting: Splitting) -> Text {
  if splitting is :v1 { return text }
  var kept = ""
  for c in text.chars {
    if not is_invisible(c) { kept.push_char(c) }
  }

  kept
}

fn is_invisible(c: Char) -> Bool { c is '\u{200c}' | '\u{200d}' | '\u{2060}' | '\u{feff}' }

fn is_superscript_or_fraction(c: Char) -> Bool {
  c is '⁰' | '¹' | '²' | '³' | '⁴'..='⁹' | '¼' | '½' | '¾' | '\u{2150}'..='\u{215f}' | '\u{2189}'
}

fn respelling(letter: Char, splitting: Splitting) -> Str? {
  match splitting {
    :v1 => none
    :v2 => plain_spelling(letter)
    :v3 => plain_spelling(letter) else greek_name(letter)
  }
}

// NFKD leaves these letters whole.
table plain_spelling(letter: Char) -> Str? {
  'ø'        => "o"
  'ł'        => "l"
  'đ' or 'ð' => "d"
  'ħ'        => "h"
  'ı'        => "i"
  'ß'        => "ss"
  'æ'        => "ae"
  'œ'        => "oe"
  'þ'        => "th"
  else       => none
}

// ς has been folded to σ. μ is left out, since it usually means micro, and "µg" isn't "mug".
table greek_name(letter: Char) -> Str? {
  'α'  => "alpha"
  'β'  => "beta"
  'γ'  => "gamma"
  'δ'  => "delta"
  'ε'  => "epsilon"
  'ζ'  => "zeta"
  'η'  => "eta"
  'θ'  => "theta"
  'ι'  => "iota"
  'κ'  => "kappa"
  'λ'  => "lambda"
  'ν'  => "nu"
  'ξ'  => "xi"
  'ο'  => "omicron"
  'π'  => "pi"
  'ρ'  => "rho"
  'σ'  => "sigma"
  'τ'  => "tau"
  'υ'  => "upsilon"
  'φ'  => "phi"
  'χ'  => "chi"
  'ψ'  => "psi"
  'ω'  => "omega"
  else => none
}

fn is_word_char(c: Char) -> Bool { unicode.is_letter(c) or unicode.is_digit(c) }

// Accents and soft hyphens don't end a word.
fn is_ignored(c: Char) -> Bool {
  c == '\u{ad}' or unicode.category(c) is :nonspacing_mark | :spacing_mark | :enclosing_mark
}

fn end_word(edit word: Text, edit words: List<Text>) {
  if not word.is_empty() { words.push(word.first_bytes(max_word_size)) }
  word.clear()
}
