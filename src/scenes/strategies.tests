// FIND and COUNT.
import server/scenarios { power_loss, start }
import ./helpers {
  coordinator, edition, editor, found, peer, read_page, search, send, token_of, with_articles,
}

with scenarios

// ## Matches and scores

const review_articles: List<Text> = [
  "IL-6 drives tumour growth",
  "IL-2 given for 6 weeks shrank tumours",
  "Tumour IL-6 in mice with tumours",
  "Randomised controlled trial of aspirin",
  "Aspirin in randomized controlled trials",
  "Controlled aspirin trial, not randomised",
]

const review_fingerprint = "d74efea1297141e1b3980db670632a2d"

fn nested(depth: Size) -> Text { "{"(".repeat(depth)}il{")".repeat(depth)}" }

fn alternatives(terms: Size) -> Text { List.filled(terms, "il").join(" OR ") }

const review_answers: List<(Text, Text)> = [
  (`IL-6`, "1=1472340216, 3=1281448568"),
  (`"il 6"`, "1=1472340216, 3=1281448568"),
  (`“IL 6”`, "1=1472340216, 3=1281448568"),
  (`il AND 6`, "1=1472340216, 3=1281448568, 2=1203434788"),
  (`"6 il"`, ""),
  (`IL-6 OR shrank`, "2=2540686964, 1=1472340216, 3=1281448568"),
  (`IL-6 NOT mice`, "1=1472340216"),
  (`aspirin NOT randomized NOT "NOT"`, "4=736170108"),
  (`aspirin NOT (randomised NOT "not")`, "5=736170108, 6=736170108"),
  (`(IL-6 OR aspirin)NOT(mice OR randomized)`, "1=1472340216, 4=736170108, 6=736170108"),
  (`tumour*`, "3=1340332968, 1=1093526829, 2=893807160"),
  (`tumour* OR TUMOUR*`, "3=1340332968, 1=1093526829, 2=893807160"),
  (`tumour OR tumour*`, "3=2292082008, 1=2187053658, 2=893807160"),
  (`"randomi* controlled trial*"`, "4=2923223766, 5=2923223766"),
  (`zebra*`, ""),
  (nested(32), "1=736170108, 3=640724284, 2=601717394"),
  (alternatives(1000), "1=736170108, 3=640724284, 2=601717394"),
]

fn expect_review_answers() {
  for (text, matches) in review_answers { expect found("e", text) == matches }
  expect search("e", 9, "-", "IL-6 NOT mice").matches
    == "3=2705389361, 6=1636058870, 1=1472340216, 2=1203434788"
}

test "COUNT says how many articles satisfy an expression" {
  with_articles(review_articles, () => {
    counts = [
      ("IL-6", 2),
      ("il AND 6", 3),
      (`"6 il"`, 0),
      ("tumour*", 3),
      ("zebra*", 0),
      ("(IL-6 OR aspirin)NOT(mice OR randomized)", 3),
    ]

    for (text, count) in counts {
      expect coordinator("COUNT e {text}") == "OK {review_fingerprint} {count}"
    }
  })
}

test "FIND ranks an expression's matches, and edits and a power failure don't change them" {
  with_articles(review_articles, () => {
    expect_review_answers()
    position = read_page("FIND e 4 - aspirin OR tumour*").position

    expect editor("DELETE 1\nPUT 2 IL-6 given for 2 weeks shrank tumours") == "OK 7\nOK 8"
    expect editor("PUT 3 Tumour 6 IL in mice with tumours") == "OK 9"
    expect coordinator("PUBLISH") == "OK a:9"
    _ = edition("h a:9")
    power_loss()
    start([])

    expect found("h", "IL-6").split(',').map(it => it.cut('=').0) == ["2"]
    expect_review_answers()
    expect read_page("FIND e 1 {position} aspirin OR tumour*").matches == "5=736170108"
  })
}

test "a prefix is as rare as its commonest word in all of the edition's shards" {
  with_articles(review_articles, () => {
    in_f = "3=1160869685, 1=935886976, 2=745805559"
    expect peer("north", "SUMMARY 1 10 40\ntumoural 6\ntumours 3\nEND") == "OK"
    _ = edition("f a:6 north:1")
    expect found("f", "tumour*") == in_f

    expect peer("north", "SUMMARY 2 10 40\ntumoural 4\ntumours 3\nEND") == "OK"
    _ = edition("g a:6 north:2")
    expect found("g", "tumour*") == "3=1362581532, 1=1098505996, 2=875396174"
    expect found("f", "tumour*") == in_f
    expect_review_answers()
  })
}

test "a position from FIND works only there, with the same fingerprint and expression" {
  with_articles(review_articles, () => {
    first = read_page("FIND e 4 - aspirin OR tumour*")
    expect first.matches == "3=1340332968, 1=1093526829, 2=893807160, 4=736170108"
    expect first.bound == "736170108" and first.fingerprint == review_fingerprint
    second = read_page("FIND e 4 {first.position} \"Aspirin\"  OR TUMOUR*")
    expect second.matches == "5=736170108, 6=736170108"
    expect second.bound == "-" and second.position == "-"

    expect peer("north", "SUMMARY 1 0 0\nEND") == "OK"
    _ = edition("f a:6 north:1")
    for request in [
      "FIND e 4 {first.position} aspirin AND tumour*",
      "FIND e 4 {first.position} aspirin OR tumour",
      "FIND e 4 {first.position} tumour* OR aspirin",
      "FIND e 4 {first.position} (aspirin) OR tumour*",
      "FIND f 4 {first.position} aspirin OR tumour*",
      "SEARCH e 4 {first.position} aspirin OR tumour*",
      "SEARCH e 1 {read_page("FIND e 1 - aspirin").position} aspirin",
      "FIND e 1 {search("e", 1, "-", "aspirin").position} aspirin",
    ] {
      expect coordinator(request) == "ERR wrong_position"
    }
  })
}

// ## Syntax

// Each is refused before its position is looked at, and leaves the connection "cora" open.
fn expect_bad_queries(texts: [Text]) {
  expect send("cora", "AUTH coordinator {token_of("cora")}") == "OK cora"
  for text in texts {
    for request in ["COUNT e", "FIND e 9 -", "FIND e 9 1:1:wrong"] {
      expect send("cora", "{request} {text}") == "ERR bad_query"
    }
  }
}

test "a bad expression is refused, and leaves the connection open" {
  with_articles(review_articles, () => {
    expect_bad_queries([
      "aspirin trial",
      "aspirin and trial",
      "il OR aspirin AND trial",
      "NOT mice",
      "il AND NOT mice",
      "il OR",
      "(il",
      "()",
      `"il 6`,
      "il OR ,",  // Its second term has no words.
      "*",
      "tum*r",
      "tumour**",
      `"il 6"*`,
      "\u{a0}",
      nested(33),
      alternatives(1001),
    ])

    (request, paging) = each(("COUNT", ""), ("FIND", " 9 -"), ("FIND", " 9 1:1:wrong"))
    expect send("cora", "{request} e{paging} (il\n{request} nowhere{paging} (il")
      == "ERR bad_query\nERR no_edition"
    expect send("cora", "{request} e{paging}") == "ERR syntax"
  })
}

const pasted_articles: List<Text> = [
  "Aspirin and warfarin",
  "Tumour growth in mice",
  "Tumours of rats",
  "Tumor uptake of [18F]FDG",
  "S. aureus 1:2 in CD4+ cells",
  "\u{2206}F508 carriers",
  "\u{394}F508 carriers",
]

test "other databases' syntax is refused" {
  with_articles(pasted_articles, () => {
    expect_bad_queries([
      "tumo* NOT mice[tiab]",
      "aspirin.ti,ab.",
      "aspirin:ti,ab",
      "Aspirin/",
      "tumo?r",
      "il OR ?",
      `"tumo?r growth"`,
      "tumour$",
      "tumour＊",
      "#1 AND #2",
      "tumo* AND -mice",
      "[18F]FDG",
      "1:2",
    ])
  })
}

test "other punctuation is still read as the end of a word, and all of it is in SEARCH" {
  with_articles(pasted_articles, () => {
    answers: List<(List<Text>, Text)> = [
      ([`tumo* NOT mice`], "3=1816915597, 4=1466331576"),
      ([`"[18F]FDG"`, `18F-FDG`], "4=2932663152"),
      ([`"S. aureus"`, `S.aureus`, `"1:2"`], "5=2458317122"),
      ([`CD4+`, `CD4-`], "5=1229158561"),
      ([`"-mice"`], "2=1622905965"),
      ([`deltaF508`], "7=2063608878"),
      ([`deltaF508 OR F508`], "6=2063608878, 7=2063608878"),
    ]

    for (texts, matches) in answers {
      for text in texts { expect found("e", text) == matches }
    }

    expect search("e", 10, "-", "tumour$ mice[tiab]").matches == "2=3245811930"
  })
}

test "an invisible character in an expression is dropped" {
  with_articles(pasted_articles, () => {
    for text in [
      "\u{feff}(aspirin OR warfarin)",
      "aspirin OR\u{2060} warfarin",
      "aspirin \u{200d} OR warfarin",
      "\u{feff}\"aspirin and\"",
    ] {
      expect found("e", text) == "1=3633831194"
    }

    for text in ["aspir*\u{2060}", "(aspirin)\u{200c}"] {
      expect found("e", text) == "1=1816915597"
    }

    expect_bad_queries(["\u{feff}-mice", "\u{feff}"])

    position = "3:1816915597:a63af547800d57d0ba81d7ebcc02a2f4"
    first = read_page("FIND e 1 - tumo*")
    expect first.position == position and first.fingerprint == "4e6028e241bfacb87250c8043ab23dc0"
    for text in ["tumo*", "tumo*\u{2060}"] {
      expect read_page("FIND e 9 {position} {text}").matches == "2=1622905965, 4=1466331576"
    }
  })
}
