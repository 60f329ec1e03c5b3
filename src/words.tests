fn joined(text: Str) -> Text { words_of(text).join(" ") }

test joined {
  "IL-6 and TNF-α, in 12 mice." => "il 6 and tnf α in 12 mice"
  "Sjögren SJO\u{308}GREN"      => "sjogren sjogren"
  "5 µg, 5 μg of Ca²⁺"          => "5 μg 5 μg of ca2"
  "ﬁbro\u{ad}sis"               => "fibrosis"
  " \t—\r"                      => ""
  "Keytruda™ in melanoma"       => "keytruda in melanoma"
  "CoreValve™implant CareLink℠" => "corevalve implant carelink"
}

test "a long word is cut between characters" {
  expect joined("A".repeat(201)) == "a".repeat(200)
  expect joined("a" + "β".repeat(100)) == "a" + "β".repeat(99)
}

test is_word {
  "p53"  => true
  "P53"  => false
  "il-6" => false
  "é"    => false
  ""     => false
}

// A peer refuses a whole summary if it has one word that fails this.
test "whatever comes out of a text is a word" (text: Text) {
  expect words_of(text).all(word => is_word(word))
}

test "that holds for every character in the planes that have letters" {
  set_time_limit(120s)
  for code in 0..0x40000 {
    c = Char.of(u32(code)) else continue
    expect words_of("{c}").all(word => is_word(word))
  }
}
