import ./summary { digest_of }

fn joined(text: Str) -> Text { words_of(text).join(" ") }

test joined {
  "IL-6 and TNF-α, in 12 mice."  => "il 6 and tnf alpha in 12 mice"
  "Sjögren SJO\u{308}GREN"       => "sjogren sjogren"
  "5 µg, 5 μg of Ca²⁺"           => "5 μg 5 μg of ca2"
  "NF-κB ΔF508 γδ 5㏀ α\u{301}"  => "nf kappab deltaf508 gammadelta 5komega alpha"
  "ɑ ϝ Μ ∆F508 ∑"                => "ɑ ϝ μ f508"
  "ﬁbro\u{ad}sis"                => "fibrosis"
  " \t—\r"                       => ""
  "Keytruda™ in melanoma"        => "keytruda in melanoma"
  "CoreValve™implant CareLink℠"  => "corevalve implant carelink"
  "10¹² 2½ 10⁻⁶ H2¹⁵O"           => "10 12 2 1 2 10 6 h2 15o"
  "aspirin¹ 10₂ １０⁶ 10\u{ad}⁶" => "aspirin1 102 106 106"
}

test "a long word is cut between characters" {
  expect joined("A".repeat(201)) == "a".repeat(200)
  expect joined("a" + "μ".repeat(100)) == "a" + "μ".repeat(99)
}

test "a trademark sign, like a space, only keeps the words on its two sides apart" (
  before: Text,
  after: Text,
) {
  sign = each(" ", "®", "™", "℠", "Ⓡ", "🅪", "🅫", "🅬")
  expect words_of("{before}{sign}{after}") == words_of(before) + words_of(after)
  if " ®™℠".contains(sign) {
    expect words_of("{before}{sign}{after}", :v1) == words_of(before, :v1) + words_of(after, :v1)
  }
}

const plain_spellings: List<(Text, Text)> = [
  ("øØǿǾ", "o"),
  ("łŁ", "l"),
  ("đĐðÐ", "d"),
  ("ħĦℏ", "h"),
  ("ı𝚤", "i"),
  ("ßẞ", "ss"),
  ("æÆǣǼ", "ae"),
  ("œŒꟹ", "oe"),
  ("þÞ", "th"),
]

test "a letter gives the same words as its plain spelling" (before: Text, after: Text) {
  for (letters, plain) in plain_spellings {
    for letter in letters.chars {
      expect words_of("{before}{letter}{after}") == words_of("{before}{plain}{after}")
    }
  }
}

test "a long word is cut once it has its plain spelling" {
  expect joined("ø".repeat(201)) == "o".repeat(200)
  expect joined("a".repeat(199) + "ß") == "a".repeat(199) + "s"
}

const greek_names: List<(Text, Text)> = [
  ("αΑάᾷ𝛂", "alpha"),
  ("βΒϐᵝ", "beta"),
  ("γΓℽ", "gamma"),
  ("δΔ𝚫", "delta"),
  ("εΕϵΈ", "epsilon"),
  ("ζΖ", "zeta"),
  ("ηΗή", "eta"),
  ("θΘϑϴ", "theta"),
  ("ιΙΐ", "iota"),
  ("κΚϰ", "kappa"),
  ("λΛ", "lambda"),
  ("νΝ", "nu"),
  ("ξΞ", "xi"),
  ("οΟό", "omicron"),
  ("πΠϖℼ", "pi"),
  ("ρΡϱῥ", "rho"),
  ("σΣςϲ", "sigma"),
  ("τΤ", "tau"),
  ("υΥϒϋ", "upsilon"),
  ("φΦϕ", "phi"),
  ("χΧ", "chi"),
  ("ψΨ", "psi"),
  ("ωΩώ\u{2126}", "omega"),
]

test "a Greek letter gives the same words as its name" (before: Text, after: Text) {
  for (letters, name) in greek_names {
    for letter in letters.chars {
      expect words_of("{before}{letter}{after}") == words_of("{before}{name}{after}")
    }
  }
}

test "a long word is cut once it has its Greek letters' names" {
  expect joined("α".repeat(41)) == "alpha".repeat(40)
  expect joined("a".repeat(199) + "β") == "a".repeat(199) + "b"
}

const invisibles = "\u{200c}\u{200d}\u{2060}\u{feff}"
const raised_digits_and_fractions = "⁰¹²³⁴⁵⁶⁷⁸⁹¼½¾⅐⅑⅒⅓⅔⅕⅖⅗⅘⅙⅚⅛⅜⅝⅞⅟↉"

test "an invisible character changes no words, wherever it is" (before: Text, after: Text) {
  for (left, right) in [("", ""), ("a", "b"), ("1", "²"), ("¹", "²"), ("o", "\u{308}")] {
    for invisible in invisibles.chars {
      expect words_of("{before}{left}{invisible}{right}{after}")
        == words_of("{before}{left}{right}{after}")
    }
  }
}

type Digit = Int where 0 <= it <= 9

test "an exponent or a fraction never joins the number before it" (
  before: Text,
  digit: Digit,
  after: Text,
) {
  for sign in raised_digits_and_fractions.chars {
    expect words_of("{before}{digit}{sign}{after}")
      == words_of("{before}{digit}") + words_of("{sign}{after}")
  }
}

// Saved articles keep their words, so a query that's split in a new way gets new answers from old
// editions. The digest is from the first release, and a new version of Unicode would change it too.
test "v1 splits every other character as it was when articles were first saved" {
  set_time_limit(120s)
  var splits = ""
  for code in 0..=0x10ffff {
    c = Char.of(u32(code)) else continue
    if c is '™' | '℠' { continue }
    split = words_of("a{c}b", :v1).join(" ")
    if split != "a b" { splits.add("{code} {split}\n") }
  }

  expect digest_of(splits) == "6061b94ad739dd87e0ef8c9ccd2da3b0"
}

// That digest is from the second release.
test "and every character that follows a digit" {
  set_time_limit(120s)
  var splits = ""
  for code in 0..=0x10ffff {
    c = Char.of(u32(code)) else continue
    split = words_of("1{c}b", :v1).join(" ")
    if split != "1 b" { splits.add("{code} {split}\n") }
  }

  expect digest_of(splits) == "31dbb720d6b0b7a50a8a9d36e21c3959"
}

// What v1 has to be given for it to find v2's words.
fn respelled(c: Char, follows_digit: Bool) -> Text {
  if invisibles.contains("{c}") { return "" }
  if "Ⓡ🅪🅫🅬".contains("{c}") { return "®" }
  if follows_digit and raised_digits_and_fractions.contains("{c}") { return " {c}" }
  "{c}"
}

test "v2 splits every character as v1 does, apart from those" {
  set_time_limit(120s)
  before = each("a", "1")
  for code in 0..=0x10ffff {
    c = Char.of(u32(code)) else continue
    var expected = words_of("{before}{respelled(c, before == "1")}b", :v1).join(" ")
    for (letters, plain) in plain_spellings {
      if expected.is_ascii() { break }
      for letter in letters.chars { expected = expected.replace("{letter}", plain) }
    }

    expect words_of("{before}{c}b", :v2).join(" ") == expected
  }
}

test "v3 splits every character as v2 does, apart from the Greek letters" {
  set_time_limit(120s)
  before = each("a", "1")
  for code in 0..=0x10ffff {
    c = Char.of(u32(code)) else continue
    var expected = words_of("{before}{c}b", :v2).join(" ")
    for (letters, name) in greek_names {
      if expected.is_ascii() { break }
      small_letter = letters.first_bytes(2)
      expected = expected.replace(small_letter, name)
    }

    expect words_of("{before}{c}b", :v3).join(" ") == expected
  }
}

test is_word {
  "p53"   => true
  "løken" => true
  "κb"    => true
  "P53"   => false
  "il-6"  => false
  "é"     => false
  ""      => false
}

// A peer refuses a whole summary if it has one word that fails this.
test "whatever comes out of a text is a word" (text: Text) {
  expect words_of(text, each(Splitting.all)).all(word => is_word(word))
}

test "that holds for every character in the planes that have letters" {
  set_time_limit(120s)
  splitting = each(Splitting.all)
  for code in 0..0x40000 {
    c = Char.of(u32(code)) else continue
    expect words_of("{c}", splitting).all(word => is_word(word))
  }
}
