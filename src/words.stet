// Splits text into words. Articles, queries and summaries all have to agree on these, on every
// shard, so changing them means sending articles again, and a new Splitting.
import unicode

const max_word_size = 200

// An edition splits queries as it did when it was made, so none of these may ever change. They
// aren't numbered as README.md's releases are:
// - v1 is the second release's. The first's editions have it too, though that release read ™ and ℠
//   as letters.
// - v2 is the third release's.
// - v3 is the current release's.
pub type Splitting = v1 | v2 | v3

// Articles and new editions get this one.
pub const latest: Splitting = :v3

// All that sets one splitting apart from another.
data Rules {
  drops_invisible: Bool = false,        // Otherwise an invisible character ends a word.
  knows_rare_trademarks: Bool = false,  // "LINXⓇ" is "linx", and not "linxr".
  separates_exponents: Bool = false,    // "10⁶" is "10" and "6", and "2½" is "2", "1" and "2".
  spells_plainly: Bool = false,         // "ø" is "o".
  names_greek: Bool = false,            // "α" is "alpha".
}

const v1_rules = Rules {}

const v2_rules = Rules {
  drops_invisible: true,
  knows_rare_trademarks: true,
  separates_exponents: true,
  spells_plainly: true,
}

const v3_rules = Rules { ..v2_rules, names_greek: true }

table rules_of(splitting: Splitting) -> Rules {
  :v1 => v1_rules
  :v2 => v2_rules
  :v3 => v3_rules
}

// A word is a run of letters and digits, without its case or accents. Only the start of a very long
// one is kept, such as a gene sequence.
pub fn words_of(text: Str, splitting: Splitting = latest) -> List<Text> {
  rules = rules_of(splitting)
  var words = List<Text>(), word = ""
  for c in normalized(text, rules).chars {
    if is_word_char(c) {
      folded = unicode.fold_char(c)
      if respelling(folded, rules) is some(letters) {
        word.add(letters)
      } else {
        word.push_char(folded)
      }
    } else if not is_accent_or_soft_hyphen(c) {
      end_word(edit word, edit words)
    }
  }

  end_word(edit word, edit words)
  words
}

// Whether some splitting could have made this word. Saved articles keep the words of v1, which can
// also make all that the later ones can.
pub fn is_word(text: Str) -> Bool { words_of(text, :v1) == [text] }

// The text without its invisible characters, unless this splitting has them end a word.
pub fn without_invisible(text: Str, splitting: Splitting) -> Text {
  var kept = ""
  visit_chars(text, rules_of(splitting), c => kept.push_char(c))
  kept
}

// ASCII needs no step, which saves time on the millions of words in a summary.
fn normalized(text: Str, rules: Rules) -> Text {
  if text.is_ascii() { return text }
  unicode.nfkd(respaced(text, rules))
}

// Puts a space where NFKD would run two words together.
fn respaced(text: Str, rules: Rules) -> Text {
  var spaced = "", follows_digit = false
  visit_chars(text, rules, c => {
    if follows_digit and is_superscript_or_fraction(c) and rules.separates_exponents {
      spaced.push(' ')
    }

    spaced.push_char(if is_trademark(c, rules) { ' ' } else { c })
    follows_digit = c is '0'..='9'
  })

  spaced
}

// Calls `visit` for each character, apart from the invisible ones if the rules drop those.
inline fn visit_chars(text: Str, rules: Rules, visit: fn(Char)) {
  for c in text.chars {
    if not (is_invisible(c) and rules.drops_invisible) { visit(c) }
  }
}

fn is_invisible(c: Char) -> Bool { c is '\u{200c}' | '\u{200d}' | '\u{2060}' | '\u{feff}' }

// NFKD would spell these as letters, which would join the name before them. It leaves ® alone.
fn is_trademark(c: Char, rules: Rules) -> Bool {
  c is '™' | '℠' or (c is 'Ⓡ' | '🅪' | '🅫' | '🅬' and rules.knows_rare_trademarks)
}

fn is_superscript_or_fraction(c: Char) -> Bool {
  c is '⁰' | '¹' | '²' | '³' | '⁴'..='⁹' | '¼' | '½' | '¾' | '\u{2150}'..='\u{215f}' | '\u{2189}'
}

fn respelling(letter: Char, rules: Rules) -> Str? {
  // Both tables' letters are in this range, so most letters needn't be looked up.
  if letter is not 'ß'..='ω' { return none }
  if rules.spells_plainly and plain_spelling(letter) is some(plain) { return plain }
  if rules.names_greek { greek_name(letter) } else { none }
}

// NFKD leaves these letters whole.
table plain_spelling(letter: Char) -> Str? {
  'ø'        => "o"
  'ł'        => "l"
  'đ' or 'ð' => "d"
  'ħ'        => "h"
  'ı'        => "i"
  'ß'        => "ss"
  'æ'        => "ae"
  'œ'        => "oe"
  'þ'        => "th"
  else       => none
}

// ς has been folded to σ. μ is left out, since it usually means micro, and "µg" isn't "mug".
table greek_name(letter: Char) -> Str? {
  'α'  => "alpha"
  'β'  => "beta"
  'γ'  => "gamma"
  'δ'  => "delta"
  'ε'  => "epsilon"
  'ζ'  => "zeta"
  'η'  => "eta"
  'θ'  => "theta"
  'ι'  => "iota"
  'κ'  => "kappa"
  'λ'  => "lambda"
  'ν'  => "nu"
  'ξ'  => "xi"
  'ο'  => "omicron"
  'π'  => "pi"
  'ρ'  => "rho"
  'σ'  => "sigma"
  'τ'  => "tau"
  'υ'  => "upsilon"
  'φ'  => "phi"
  'χ'  => "chi"
  'ψ'  => "psi"
  'ω'  => "omega"
  else => none
}

fn is_word_char(c: Char) -> Bool { unicode.is_letter(c) or unicode.is_digit(c) }

// These are no part of a word, but don't end it.
fn is_accent_or_soft_hyphen(c: Char) -> Bool {
  c == '\u{ad}' or unicode.category(c) is :nonspacing_mark | :spacing_mark | :enclosing_mark
}

fn end_word(edit word: Text, edit words: List<Text>) {
  if not word.is_empty() { words.push(word.first_bytes(max_word_size)) }
  word.clear()
}
