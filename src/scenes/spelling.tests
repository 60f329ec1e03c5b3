// Which spellings find an article.
import server/scenarios
import ./helpers {
  coordinator, edition, editor, found, read_page, search, shards, with_articles, with_shard,
}

with scenarios

test "a name with a trademark sign is found by the name alone" {
  with_shard(() => {
    expect editor("PUT 1 Keytruda™ in melanoma") == "OK 1"
    expect editor("PUT 2 Keytruda® in melanoma") == "OK 2"
    expect editor("PUT 3 Keytruda in melanoma") == "OK 3"
    expect coordinator("PUBLISH") == "OK here:3"
    _ = edition("e here:3")
    page = search("e", 10, "-", "keytruda")
    expect page.matches == "1=133531392, 2=133531392, 3=133531392"

    expect search("e", 10, "-", "Keytruda™") == page
    for text in ["keytrudatm", "tm", "™"] { expect search("e", 10, "-", text).matches == "" }
    position = search("e", 1, "-", "keytruda").position
    expect search("e", 1, position, "Keytruda™").matches == "2=133531392"

    // The sign isn't among the article's words, so this changes nothing.
    expect editor("PUT 1 Keytruda in melanoma") == "OK 3"

    expect editor("PUT 4 CoreValve™implant by CareLink℠") == "OK 4"
    expect coordinator("PUBLISH") == "OK here:4"
    expect shards() == ["here:4 4 13"]
    _ = edition("f here:4")
    for word in ["corevalve", "implant", "carelink"] {
      expect search("f", 10, "-", word).matches == "4=1100115725"
    }

    // Other signs that stand for letters or digits are still read as those.
    expect editor("PUT 5 Ca²⁺ ﬁbrosis Ⅱ 37℃ 5㎎ TM") == "OK 5"
    expect editor("PUT 5 ca2 fibrosis ii 37 c 5mg tm") == "OK 5"
  })
}

test "a name or a number is found however it's spelled" {
  with_shard(() => {
    expect editor("PUT 1 Senior-Løken syndrome\nPUT 2 Senior-Loken syndrome") == "OK 1\nOK 2"
    expect editor("PUT 3 Gießen cohort, 10⁶ cells\nPUT 4 Ruthenium-106 plaque") == "OK 3\nOK 4"
    expect coordinator("PUBLISH") == "OK here:4" and shards() == ["here:4 4 14"]
    _ = edition("e here:4")
    for text in ["loken", "LØKEN"] {
      expect search("e", 9, "-", text).matches == "1=736170108, 2=736170108"
    }

    for text in ["GIESSEN", "Gießen"] { expect search("e", 9, "-", text).matches == "3=1024374650" }

    for text in ["10^6", "10⁶"] { expect search("e", 9, "-", text).matches == "3=2048749300" }
    expect search("e", 9, "-", "106").matches == "4=1278702150"

    // The second of each pair has the same words as the first, so it makes no revision.
    expect editor("PUT 5 Łódź Ǿ Đoković Guðrún Ħal Yıldız STRAẞE hæm Œdema Þór") == "OK 5"
    expect editor("PUT 5 lodz o dokovic gudrun hal yildiz strasse haem oedema thor") == "OK 5"
    expect editor("PUT 6 10¹² 2½ 10⁻⁶ H2¹⁵O Ca²⁺ CO₂ aspirin¹ LINXⓇ hyper\u{2060}tension") == "OK 6"
    expect editor("PUT 6 10 12 2 1 2 10 6 h2 15o ca2 co2 aspirin1 linx hypertension") == "OK 6"
  })
}

test "markup and an unknown field are read as words, and a phrase runs over a sentence's end" {
  texts: List<Text> = [
    "CO<sub>2</sub> and IL-1&beta;",
    "Tumour growth. Factor X in mice",
    "CO2 in mice",
  ]
  with_articles(texts, () => {
    expect edition("e a:3") == "0cb7edb3365eb2f7c23c2f73941322cf"
    expect found("e", "CO2") == "3=1214669339"
    expect found("e", "CO-sub-2") == "1=2887522509"
    expect found("e", `"growth factor"`) == "2=1915562092"
    expect found("e", "IL-1beta") == "" and found("e", "mice.tw") == ""
    expect found("e", "mice NOT mice.tw") == "3=582057474, 2=458959157"
  })
}

// ## Greek letters

const greek_articles: List<Text> = [
  "TNF-α blockade in arthritis",
  "TNF-alpha blockade in arthritis",
  "IL-1β activates NF-κB",
  "IL-1beta activates NF-kappaB",
  "β-blockers and beta agonists",
  "ΔF508 in γδ T cells",
  "5 \u{b5}g of a μ-opioid",
  "A mug of coffee in Gießen",
]

const greek_answers: List<(List<Text>, Text)> = [
  ([`TNF-α`, `TNF-alpha`, `"tnf ALPHA"`, `TNF-ά`, `TNF-𝛂`], "1=2612765722, 2=2612765722"),
  ([`IL-1β AND NF-kappaB`, `IL-1beta AND NF-κB`], "3=5225531444, 4=5225531444"),
  ([`NF-ϰB`], "3=2612765722, 4=2612765722"),
  ([`κ*`, `kap*`], "3=1306382861, 4=1306382861"),
  ([`β OR beta`], "5=2497112744"),
  ([`"beta block*"`], "5=3803495605"),
  ([`deltaF508`, `δf508`, `gammadelta`], "6=1827357339"),
  (["\u{b5}g", "\u{3bc}g"], "7=1692827964"),
  ([`mug`, `giessen`], "8=1692827964"),
  ([`μ-opioid`], "7=3385655928"),
  ([`arthritis NOT TNF-alpha`, `"NF-kappa B"`, `NF-kappa`, `"gamma delta"`, `mu-opioid`], ""),
]

test "a Greek letter and its name find the same articles, with the same scores" {
  with_articles(greek_articles, () => {
    for (texts, matches) in greek_answers {
      for text in texts { expect found("e", text) == matches }
    }

    for text in ["β", "beta", "β beta"] {
      expect search("e", 9, "-", text).matches == "5=2497112744"
    }
  })
}

test "a position passes from a Greek letter's name to the letter" {
  with_articles(greek_articles, () => {
    first = read_page("FIND e 1 - TNF-alpha")
    expect first.matches == "1=2612765722" and first.bound == "2612765722"
    expect read_page("FIND e 1 {first.position} TNF-α").matches == "2=2612765722"
    expect coordinator("FIND e 1 {first.position} (TNF-α)") == "ERR wrong_position"
  })
}

test "an article is saved with its Greek letters' names, up to a word's 200 bytes" {
  with_articles(greek_articles, () => {
    expect editor("PUT 1 TNF-alpha blockade in arthritis") == "OK 8"
    expect editor("PUT 9 {"α".repeat(41)}") == "OK 9" and coordinator("PUBLISH") == "OK a:9"
    _ = edition("f a:9")
    for text in ["α".repeat(40), "α".repeat(50), "alpha".repeat(40)] {
      expect found("f", text) == "9=2804180476"
    }

    expect found("f", "α".repeat(39)) == ""
  })
}

test "a look-alike of a Greek letter is missed, but README.md's queries find it" {
  (text, usual, other) = each(
    ("\u{2206}F508", "deltaF508", "F508"),
    ("TNF-\u{251}", "TNF-alpha", "TNF-\u{251}"),
    ("TGF-ß1", "TGF-beta1", "TGF-ß1"),
  )
  with_articles([text, usual], () => {
    fingerprint = edition("e a:2")
    expect coordinator("COUNT e {usual}\nCOUNT e {usual} OR {other}")
      == "OK {fingerprint} 1\nOK {fingerprint} 2"
  })
}
