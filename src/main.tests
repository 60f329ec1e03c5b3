// These tests run the real main on a simulated network, disk and clock.
import runtime
import tasks
import server/scenarios {
  checkpoint, close, listen_at, power_loss, set_disk_fault, start, start_command, stored_rows, wait,
  write_bytes,
}

with scenarios

fn token_of(name: Str) -> Text { "the-secret-token-of-{name}" }

fn tokens_for(names: [Str]) -> Text { names.map(name => "{name}:{token_of(name)}").join(",") }

fn tokens() -> List<Text> {
  [
    "EDITOR_TOKENS={tokens_for(["ed"])}",
    "COORDINATOR_TOKENS={tokens_for(["cora"])}",
    "PEER_TOKENS={tokens_for(["here", "north", "south"])}",
  ]
}

fn with_shard(name: Str = "here", more_settings: Str = "", scenario: fn()) {
  given = "--name {name} --listen 127.0.0.1:8090 --data data {more_settings}"
  settings = given.words().map(setting => copy setting) + tokens()
  scenarios.run(main, settings: settings, scenario)
}

// The shard a, with these texts as the articles 1, 2, 3 and so on of the edition e.
fn with_articles(texts: [Text], scenario: fn()) {
  with_shard(name: "a", () => {
    for at, text in texts { expect editor("PUT {at + 1} {text}") == "OK {at + 1}" }
    expect coordinator("PUBLISH") == "OK a:{texts.size}"
    _ = edition("e a:{texts.size}")
    scenario()
  })
}

// Sends lines on the named connection, which stays open. Returns the reply, which is empty if there
// wasn't one.
fn send(connection: Str, lines: Str) -> Text {
  write_bytes(connection, "{lines}\n", 10s).bytes().utf8_lossy().trim_end()
}

// Signs in on a new connection, sends a request and returns its reply.
fn ask(role: Str, name: Str, request: Str) -> Text {
  connection = "{name}-{Random.below(1 << 50)}"
  if send(connection, "AUTH {role} {token_of(name)}") != "OK {name}" { return "" }
  reply = send(connection, request)
  close(connection)
  reply
}

fn editor(request: Str) -> Text { ask("editor", "ed", request) }

fn coordinator(request: Str) -> Text { ask("coordinator", "cora", request) }

fn peer(name: Str, request: Str) -> Text { ask("peer", name, request) }

// The reply to SHARDS, without its first line and its digests.
fn shards() -> List<Text> {
  coordinator("SHARDS").lines()[1..].map(line => copy line.cut_last(' ').0)
}

// ## Signing in

test "a connection is closed unless it begins with a role and one of that role's tokens" {
  with_shard(() => {
    first_line = each(
      "PUT 7 aspirin",
      "AUTH editor",
      "AUTH editor {token_of("nobody")}",
      "AUTH editor {token_of("cora")}",
      "AUTH owner {token_of("ed")}",
    )
    reply = write_bytes("stranger", "{first_line}\nPUT 7 aspirin\n", 10s)
    expect reply.bytes() == "ERR sign_in\n" and reply.is_closed()
    expect editor("PUT 8 aspirin") == "OK 1"
  })
}

test "a token works only for its own role" {
  with_shard(() => {
    holders = [("editor", "ed"), ("coordinator", "cora"), ("peer", "north")]
    (role, holder) = holders[each(0..3)]
    (_, name) = holders[each(0..3)]
    expect send("caller", "AUTH {role} {token_of(name)}")
      == if name == holder { "OK {name}" } else { "ERR sign_in" }
  })
}

test "each request is refused to the roles that it isn't for" {
  with_shard(() => {
    requests = [
      ("editor", "PUT 7 aspirin"),
      ("editor", "DELETE 7"),
      ("peer", "SUMMARY 1 0 0\nEND"),
      ("coordinator", "PUBLISH"),
      ("coordinator", "FORGET south"),
      ("coordinator", "EDITION e here:0"),
      ("coordinator", "EDITIONS"),
      ("coordinator", "DROP e"),
      ("coordinator", "SEARCH e 1 - aspirin"),
      ("coordinator", "FIND e 1 - aspirin"),
      ("coordinator", "COUNT e aspirin"),
      ("peer coordinator", "SHARDS"),
    ]

    for (role, name) in [("editor", "ed"), ("coordinator", "cora"), ("peer", "north")] {
      for (allowed, request) in requests {
        expect (ask(role, name, request) == "ERR forbidden") == not allowed.contains(role)
      }
    }
  })
}

// ## Articles

test "each edit makes a revision, which survives a power failure" {
  with_shard(() => {
    expect editor("PUT 7 aspirin") == "OK 1"
    expect editor("PUT 7 aspirin") == "OK 1"
    expect editor("PUT 7 warfarin") == "OK 2"

    power_loss()
    start([])
    expect editor("PUT 7 warfarin") == "OK 2"
    expect editor("PUT 8 warfarin") == "OK 3"
    expect editor("DELETE 7") == "OK 4"
    expect editor("DELETE 7") == "OK 4"
  })
}

test "whatever fails, a confirmed edit is kept, and one that's sent again isn't made twice" {
  with_shard(() => {
    expect editor("PUT 7 aspirin") == "OK 1"
    (request, summary) = each(
      ("PUT 8 warfarin dose", "here:2 2 3"),
      ("PUT 7 warfarin dose", "here:2 1 2"),
      ("DELETE 7", "here:2 0 0"),
    )
    reply = simulate(() => editor(request))
    published = coordinator("PUBLISH")
    expect published == "OK here:2" or (published == "OK here:1" and reply != "OK 2")

    expect editor(request) == "OK 2" and coordinator("PUBLISH") == "OK here:2"
    expect shards() == [summary]
  })
}

test "an edit that can't be saved isn't confirmed" {
  with_shard(() => {
    set_disk_fault(:full)
    expect editor("PUT 7 aspirin") == "ERR full"
    set_disk_fault(:ok)
    expect editor("PUT 8 aspirin") == "OK 1"
  })
}

type Drug = aspirin | warfarin
type Abstract = List<Drug> where it.size <= 2
type Abstracts = List<Abstract> where it.size <= 4

fn text_of(drugs: Abstract, separator: Str) -> Text { drugs.map(drug => drug.name).join(separator) }

test "a full shard confirms a PUT just when the article already has those words" (
  held: Abstracts,
  sent: Abstracts,
) {
  with_shard(() => {
    for at, text in held {
      expect editor("PUT {at + 1} {text_of(text, " ")}.") == "OK {at + 1}"
    }

    runtime.simulate_memory_shortage(true)
    for at, text in sent {
      reply = editor("PUT {at + 1} {text_of(text, ", ").upper_ascii()}.")
      expect reply == if held.get(at) == text { "OK {held.size}" } else { "ERR full" }
    }

    expect stored_rows("articles.versions").size == held.size
  })
}

test "a bad line closes the connection, and the lines after it aren't run" {
  with_shard(() => {
    (line, refusal) = each(("HELLO", "syntax"), ("PUT 7 {"a".repeat(64 << 10)}", "too_long"))
    expect send("first", "AUTH editor {token_of("ed")}") == "OK ed"
    reply = write_bytes("first", "{line}\nPUT 7 aspirin\n", 10s)
    expect reply.bytes() == "ERR {refusal}\n" and reply.is_closed()
    expect editor("PUT 8 aspirin") == "OK 1"
  })
}

// ## Peers' summaries

test "a newer summary replaces the older one, and a late or repeated one changes nothing" {
  with_shard(() => {
    expect peer("north", "SUMMARY 4 10 90\naspirin 3\nEND") == "OK"
    expect peer("south", "SUMMARY 1 5 50\naspirin 5\nEND") == "OK"
    expect peer("north", "SUMMARY 9 8 70\nwarfarin 2\nEND") == "OK"
    expect shards() == ["north:9 8 70", "south:1 5 50"]

    before = coordinator("SHARDS")
    expect peer("north", "SUMMARY 9 8 70\nwarfarin 2\nEND") == "OK"
    expect peer("north", "SUMMARY 9 8 70\nwarfarin 1\nEND") == "ERR conflict"
    expect peer("north", "SUMMARY 4 10 90\naspirin 3\nEND") == "ERR stale"
    expect coordinator("SHARDS") == before
  })
}

test "no part of a bad or unfinished summary is used" {
  with_shard(() => {
    expect peer("north", "SUMMARY 1 10 90\naspirin 3\nEND") == "OK"
    expect peer("north", "SUMMARY 2 10 90\naspirin 3\nwarfarin 11\nEND") == "ERR bad_summary"
    expect peer("north", "SUMMARY 3 10 90\naspirin 3") == ""
    expect shards() == ["north:1 10 90"]
  })
}

test "of summaries that arrive at once, the newest is kept" {
  with_shard(() => {
    replies = simulate(only: [], () => {
      tasks.map([2, 3, 1], n => peer("north", "SUMMARY {n} {n} 9\naspirin 1\nEND"))
    })

    expect replies[1] == "OK" and replies.all(reply => reply == "OK" or reply == "ERR stale")
    expect shards() == ["north:3 3 9"]
  })
}

test "whatever fails, a summary is replaced whole or not at all, and a confirmed one is kept" {
  with_shard(() => {
    expect peer("north", "SUMMARY 1 10 90\naspirin 3\nEND") == "OK"
    reply = simulate(() => peer("north", "SUMMARY 2 8 70\nwarfarin 2\nEND"))
    held = shards()
    expect held == ["north:2 8 70"] or (held == ["north:1 10 90"] and reply != "OK")
  })
}

// ## This shard's summary

test "a shard's own summary is numbered by its revision, and replaces its older one" {
  with_shard(() => {
    expect coordinator("PUBLISH") == "OK here:0"
    expect editor("PUT 7 aspirin and aspirin\nPUT 8 warfarin") == "OK 1\nOK 2"
    expect shards() == ["here:0 0 0"]
    expect coordinator("PUBLISH\nPUBLISH") == "OK here:2\nOK here:2"
    expect shards() == ["here:2 2 4"]
  })
}

test "a peer can't speak for this shard" {
  with_shard(() => {
    expect peer("here", "SUMMARY 5 0 0\nEND") == "ERR forbidden"
    expect shards() == []
  })
}

test "each publication covers the edits that were confirmed before it" {
  with_shard(() => {
    simulate(only: [], () => tasks.map_index(3, i => {
      revision = editor("PUT {i + 1} aspirin").strip_prefix("OK ")?.to_int() else panic("refused")
      expect coordinator("PUBLISH").strip_prefix("OK here:")?.to_int() is some(n) and n >= revision
    }))

    expect shards() == ["here:3 3 3"]
  })
}

test "a shard with peers doesn't start without a token to show them" {
  scenarios.run(main, autostart: false, settings: tokens(), () => {
    shard = start_command("--name here --listen 127.0.0.1:8090 --data data --peer 127.0.0.1:9001")
    expect shard.wait_for_exit(20s) == 2
  })
}

test "a data folder can't be used under another name" {
  scenarios.run(main, autostart: false, settings: tokens(), () => {
    first = start_command("--name here --listen 127.0.0.1:8090 --data data")
    wait(1s)
    first.signal(:term)
    expect first.wait_for_exit(20s) == 0
    second = start_command("--name there --listen 127.0.0.1:8090 --data data")
    expect second.wait_for_exit(20s) == 2
  })
}

// ## Editions

// Makes an edition, and returns its fingerprint.
fn edition(name_and_sources: Str) -> Text {
  reply = coordinator("EDITION {name_and_sources}")
  expect reply.starts_with("OK ")
  reply[3..]
}

test "an edition is made from this shard's newest summary and those of its peers" {
  with_shard(() => {
    expect coordinator("EDITION e here:0") == "ERR not_received"
    expect coordinator("PUBLISH") == "OK here:0"
    expect peer("north", "SUMMARY 4 10 90\naspirin 3\nEND") == "OK"
    expect coordinator("EDITION e here:0 north:5") == "ERR not_received"
    expect coordinator("EDITION e here:0 north:3") == "ERR stale"
    expect coordinator("EDITION e north:4") == "ERR own_shard"
    expect coordinator("EDITIONS") == "OK 0"

    fingerprint = edition("e north:4 here:0")
    expect coordinator("EDITIONS") == "OK 1\ne {fingerprint} here:0 north:4"
    expect edition("same here:0 north:4") == fingerprint
    expect edition("alone here:0") != fingerprint
  })
}

test "an edition's name keeps its meaning until it's dropped" {
  with_shard(() => {
    expect coordinator("PUBLISH") == "OK here:0"
    expect peer("north", "SUMMARY 4 10 90\naspirin 3\nEND") == "OK"
    fingerprint = edition("e here:0 north:4")
    expect peer("north", "SUMMARY 5 10 90\naspirin 4\nEND") == "OK"
    expect edition("e here:0 north:4") == fingerprint
    expect coordinator("EDITION e here:0 north:5") == "ERR conflict"
    expect coordinator("EDITION other here:0 north:4") == "ERR stale"
    expect stored_rows("statistics.summaries").size == 3

    expect coordinator("DROP e\nDROP e") == "OK\nOK"
    expect stored_rows("statistics.summaries").size == 2
    expect edition("e here:0 north:5") != fingerprint
  })
}

test "a peer that no edition uses can be forgotten, so that its numbers can start again" {
  with_shard(() => {
    expect coordinator("PUBLISH") == "OK here:0"
    expect peer("north", "SUMMARY 4 10 90\naspirin 3\nEND") == "OK"
    fingerprint = edition("e here:0 north:4")
    expect peer("north", "SUMMARY 5 10 90\naspirin 3\nEND") == "OK"
    expect coordinator("FORGET north\nFORGET here") == "ERR in_use\nERR own_shard"
    expect coordinator("DROP e\nFORGET north") == "OK\nOK"
    expect shards() == ["here:0 0 0"]

    expect peer("north", "SUMMARY 4 10 90\naspirin 2\nEND") == "OK"
    expect edition("e here:0 north:4") != fingerprint
  })
}

test "of two coordinators that want one name for different editions, only one gets it" {
  with_shard(() => {
    expect coordinator("PUBLISH") == "OK here:0"
    expect peer("north", "SUMMARY 4 0 0\nEND") == "OK"
    replies = simulate(only: [], () => {
      tasks.map(["here:0", "here:0 north:4"], sources => coordinator("EDITION e {sources}"))
    }).sorted()

    expect replies[0] == "ERR conflict" and replies[1].starts_with("OK ")
  })
}

// ## Searching

// `matches` has `article=score` for each, with commas between them.
data ShownPage { fingerprint: Text, bound: Text, position: Text, matches: Text }

fn search(edition_name: Str, size: Int, position: Str, text: Str) -> ShownPage {
  read_page("SEARCH {edition_name} {size} {position} {text}")
}

fn read_page(request: Str) -> ShownPage {
  lines = coordinator(request).lines().map(line => copy line)
  ["OK", count, fingerprint, bound, next] = lines[0].words().list() else panic("got {lines[0]}")
  expect count.to_int() == lines.size - 1
  matches = lines[1..].map(line => {
    [article, score] = line.split(' ').list() else panic("got {line}")
    "{article}={score}"
  })

  ShownPage { fingerprint, bound, position: next, matches: matches.join(", ") }
}

// Makes the edition e, in which aspirin is rare here and common in the north.
fn load_example() -> Text {
  expect editor("PUT 1 Aspirin\nPUT 2 warfarin\nPUT 3 warfarin\nPUT 4 heparin")
    == "OK 1\nOK 2\nOK 3\nOK 4"
  expect coordinator("PUBLISH") == "OK here:4"
  expect peer("north", "SUMMARY 1 5 5\naspirin 5\nEND") == "OK"
  edition("e here:4 north:1")
}

// Each article is of average length, so its score is ln((articles + 1) / (with the word + 0.5)).
const example_matches = "2=1386294361, 3=1386294361, 1=430782916"

test "a word's weight comes from all of the edition's shards" {
  with_shard(() => {
    fingerprint = load_example()
    expect search("e", 9, "-", "aspirin warfarin")
      == ShownPage { fingerprint, bound: "-", position: "-", matches: example_matches }

    _ = edition("alone here:4")
    expect search("alone", 9, "-", "aspirin warfarin").matches
      == "1=1203972804, 2=693147180, 3=693147180"
    expect search("e", 9, "-", "statin").matches == "" and search("e", 9, "-", "?").matches == ""
  })
}

test "paging goes on through edits, newer summaries and a power failure" {
  with_shard(() => {
    _ = load_example()
    first = search("e", 1, "-", "aspirin warfarin")
    expect first.matches == "2=1386294361" and first.bound == "1386294361"

    expect editor("DELETE 3\nPUT 2 aspirin\nPUT 5 warfarin") == "OK 5\nOK 6\nOK 7"
    expect peer("north", "SUMMARY 2 9 99\nwarfarin 9\nEND") == "OK"
    expect coordinator("PUBLISH") == "OK here:7"
    power_loss()
    start([])

    second = search("e", 1, first.position, "Warfarin, ASPIRIN aspirin")
    expect second.matches == "3=1386294361" and second.bound == "430782916"
    third = search("e", 1, second.position, "aspirin warfarin")
    expect third.matches == "1=430782916" and third.position == "-"
  })
}

test "a position is refused for other words, or once its edition's name has been reused" {
  with_shard(() => {
    _ = load_example()
    position = search("e", 1, "-", "warfarin").position
    expect coordinator("SEARCH e 1 {position} aspirin") == "ERR wrong_position"
    expect coordinator("DROP e\nSEARCH e 1 {position} warfarin") == "OK\nERR no_edition"
    _ = edition("e here:4")
    expect coordinator("SEARCH e 1 {position} warfarin") == "ERR wrong_position"
  })
}

test "a search isn't disturbed by what others do at the same time" {
  with_shard(() => {
    _ = load_example()
    _ = simulate(
      only: [],
      () => tasks.all(
        () => { expect editor("DELETE 2\nPUT 3 aspirin") == "OK 5\nOK 6" },
        () => {
          expect peer("north", "SUMMARY 2 9 99\nwarfarin 9\nEND") == "OK"
        },
        () => { expect coordinator("PUBLISH").starts_with("OK here:") },
        () => {
          expect search("e", 9, "-", "aspirin warfarin").matches == example_matches
        },
        () => { expect found("e", "asp* OR warfarin") == example_matches },
      ),
    )
  })
}

test "a name with a trademark sign is found by the name alone" {
  with_shard(() => {
    expect editor("PUT 1 Keytruda™ in melanoma") == "OK 1"
    expect editor("PUT 2 Keytruda® in melanoma") == "OK 2"
    expect editor("PUT 3 Keytruda in melanoma") == "OK 3"
    expect coordinator("PUBLISH") == "OK here:3"
    _ = edition("e here:3")
    page = search("e", 10, "-", "keytruda")
    expect page.matches == "1=133531392, 2=133531392, 3=133531392"

    expect search("e", 10, "-", "Keytruda™") == page
    for text in ["keytrudatm", "tm", "™"] { expect search("e", 10, "-", text).matches == "" }
    position = search("e", 1, "-", "keytruda").position
    expect search("e", 1, position, "Keytruda™").matches == "2=133531392"

    // The sign isn't among the article's words, so this changes nothing.
    expect editor("PUT 1 Keytruda in melanoma") == "OK 3"

    expect editor("PUT 4 CoreValve™implant by CareLink℠") == "OK 4"
    expect coordinator("PUBLISH") == "OK here:4"
    expect shards() == ["here:4 4 13"]
    _ = edition("f here:4")
    for word in ["corevalve", "implant", "carelink"] {
      expect search("f", 10, "-", word).matches == "4=1100115725"
    }

    // Other signs that stand for letters or digits are still read as those.
    expect editor("PUT 5 Ca²⁺ ﬁbrosis Ⅱ 37℃ 5㎎ TM") == "OK 5"
    expect editor("PUT 5 ca2 fibrosis ii 37 c 5mg tm") == "OK 5"
  })
}

test "a name or a number is found however it's spelled" {
  with_shard(() => {
    expect editor("PUT 1 Senior-Løken syndrome\nPUT 2 Senior-Loken syndrome") == "OK 1\nOK 2"
    expect editor("PUT 3 Gießen cohort, 10⁶ cells\nPUT 4 Ruthenium-106 plaque") == "OK 3\nOK 4"
    expect coordinator("PUBLISH") == "OK here:4" and shards() == ["here:4 4 14"]
    _ = edition("e here:4")
    for text in ["loken", "LØKEN"] {
      expect search("e", 9, "-", text).matches == "1=736170108, 2=736170108"
    }

    for text in ["GIESSEN", "Gießen"] { expect search("e", 9, "-", text).matches == "3=1024374650" }

    for text in ["10^6", "10⁶"] { expect search("e", 9, "-", text).matches == "3=2048749300" }
    expect search("e", 9, "-", "106").matches == "4=1278702150"

    // The second of each pair has the same words as the first, so it makes no revision.
    expect editor("PUT 5 Łódź Ǿ Đoković Guðrún Ħal Yıldız STRAẞE hæm Œdema Þór") == "OK 5"
    expect editor("PUT 5 lodz o dokovic gudrun hal yildiz strasse haem oedema thor") == "OK 5"
    expect editor("PUT 6 10¹² 2½ 10⁻⁶ H2¹⁵O Ca²⁺ CO₂ aspirin¹ LINXⓇ hyper\u{2060}tension") == "OK 6"
    expect editor("PUT 6 10 12 2 1 2 10 6 h2 15o ca2 co2 aspirin1 linx hypertension") == "OK 6"
  })
}

test "a peer's summary may have words that an earlier release saved" {
  with_shard(() => {
    expect peer("north", "SUMMARY 1 1 3\ngießen 1\nløken 1\nα 1\nEND") == "OK"
  })
}

// ## Search strategies

const review_fingerprint = "d74efea1297141e1b3980db670632a2d"

const review_articles: List<Text> = [
  "IL-6 drives tumour growth",
  "IL-2 given for 6 weeks shrank tumours",
  "Tumour IL-6 in mice with tumours",
  "Randomised controlled trial of aspirin",
  "Aspirin in randomized controlled trials",
  "Controlled aspirin trial, not randomised",
]

test "COUNT says how many articles satisfy an expression" {
  with_articles(review_articles, () => {
    counts = [
      ("IL-6", 2),
      ("il AND 6", 3),
      (`"6 il"`, 0),
      ("tumour*", 3),
      ("zebra*", 0),
      ("(IL-6 OR aspirin)NOT(mice OR randomized)", 3),
    ]

    for (text, count) in counts {
      expect coordinator("COUNT e {text}") == "OK {review_fingerprint} {count}"
    }
  })
}

// All of an expression's matches. COUNT has to agree.
fn found(edition_name: Str, text: Str) -> Text {
  page = read_page("FIND {edition_name} 9 - {text}")
  expect page.bound == "-" and page.position == "-"
  count = page.matches.count("=")
  expect coordinator("COUNT {edition_name} {text}") == "OK {page.fingerprint} {count}"
  page.matches
}

const review_answers: List<(Text, Text)> = [
  (`IL-6`, "1=1472340216, 3=1281448568"),
  (`"il 6"`, "1=1472340216, 3=1281448568"),
  (`“IL 6”`, "1=1472340216, 3=1281448568"),
  (`il AND 6`, "1=1472340216, 3=1281448568, 2=1203434788"),
  (`"6 il"`, ""),
  (`IL-6 OR shrank`, "2=2540686964, 1=1472340216, 3=1281448568"),
  (`IL-6 NOT mice`, "1=1472340216"),
  (`aspirin NOT randomized NOT "NOT"`, "4=736170108"),
  (`aspirin NOT (randomised NOT "not")`, "5=736170108, 6=736170108"),
  (`(IL-6 OR aspirin)NOT(mice OR randomized)`, "1=1472340216, 4=736170108, 6=736170108"),
  (`tumour*`, "3=1340332968, 1=1093526829, 2=893807160"),
  (`tumour* OR TUMOUR*`, "3=1340332968, 1=1093526829, 2=893807160"),
  (`tumour OR tumour*`, "3=2292082008, 1=2187053658, 2=893807160"),
  (`"randomi* controlled trial*"`, "4=2923223766, 5=2923223766"),
  (`zebra*`, ""),
  (nested(32), "1=736170108, 3=640724284, 2=601717394"),
  (alternatives(1000), "1=736170108, 3=640724284, 2=601717394"),
]

fn expect_review_answers() {
  for (text, matches) in review_answers { expect found("e", text) == matches }
  expect search("e", 9, "-", "IL-6 NOT mice").matches
    == "3=2705389361, 6=1636058870, 1=1472340216, 2=1203434788"
}

test "FIND ranks an expression's matches, and edits and a power failure don't change them" {
  with_articles(review_articles, () => {
    expect_review_answers()
    position = read_page("FIND e 4 - aspirin OR tumour*").position

    expect editor("DELETE 1\nPUT 2 IL-6 given for 2 weeks shrank tumours") == "OK 7\nOK 8"
    expect editor("PUT 3 Tumour 6 IL in mice with tumours") == "OK 9"
    expect coordinator("PUBLISH") == "OK a:9"
    _ = edition("h a:9")
    power_loss()
    start([])

    expect found("h", "IL-6").split(',').map(it => it.cut('=').0) == ["2"]
    expect_review_answers()
    expect read_page("FIND e 1 {position} aspirin OR tumour*").matches == "5=736170108"
  })
}

test "a prefix is as rare as its commonest word in all of the edition's shards" {
  with_articles(review_articles, () => {
    in_f = "3=1160869685, 1=935886976, 2=745805559"
    expect peer("north", "SUMMARY 1 10 40\ntumoural 6\ntumours 3\nEND") == "OK"
    _ = edition("f a:6 north:1")
    expect found("f", "tumour*") == in_f

    expect peer("north", "SUMMARY 2 10 40\ntumoural 4\ntumours 3\nEND") == "OK"
    _ = edition("g a:6 north:2")
    expect found("g", "tumour*") == "3=1362581532, 1=1098505996, 2=875396174"
    expect found("f", "tumour*") == in_f
    expect_review_answers()
  })
}

test "a position from FIND works only there, with the same fingerprint and expression" {
  with_articles(review_articles, () => {
    first = read_page("FIND e 4 - aspirin OR tumour*")
    expect first.matches == "3=1340332968, 1=1093526829, 2=893807160, 4=736170108"
    expect first.bound == "736170108" and first.fingerprint == review_fingerprint
    second = read_page("FIND e 4 {first.position} \"Aspirin\"  OR TUMOUR*")
    expect second.matches == "5=736170108, 6=736170108"
    expect second.bound == "-" and second.position == "-"

    expect peer("north", "SUMMARY 1 0 0\nEND") == "OK"
    _ = edition("f a:6 north:1")
    for request in [
      "FIND e 4 {first.position} aspirin AND tumour*",
      "FIND e 4 {first.position} aspirin OR tumour",
      "FIND e 4 {first.position} tumour* OR aspirin",
      "FIND e 4 {first.position} (aspirin) OR tumour*",
      "FIND f 4 {first.position} aspirin OR tumour*",
      "SEARCH e 4 {first.position} aspirin OR tumour*",
      "SEARCH e 1 {read_page("FIND e 1 - aspirin").position} aspirin",
      "FIND e 1 {search("e", 1, "-", "aspirin").position} aspirin",
    ] {
      expect coordinator(request) == "ERR wrong_position"
    }
  })
}

fn nested(depth: Size) -> Text { "{"(".repeat(depth)}il{")".repeat(depth)}" }

fn alternatives(terms: Size) -> Text { List.filled(terms, "il").join(" OR ") }

test "a bad expression is refused, and leaves the connection open" {
  with_articles(review_articles, () => {
    texts: List<Text> = [
      "aspirin trial",
      "aspirin and trial",
      "il OR aspirin AND trial",
      "NOT mice",
      "il AND NOT mice",
      "il OR",
      "(il",
      "()",
      `"il 6`,
      "il OR ?",
      "*",
      "tum*r",
      "tumour**",
      `"il 6"*`,
      "\u{a0}",
    ]

    (request, paging) = each(("COUNT", ""), ("FIND", " 9 -"), ("FIND", " 9 1:1:wrong"))
    expect send("cora", "AUTH coordinator {token_of("cora")}") == "OK cora"
    for text in texts + [nested(33), alternatives(1001)] {
      expect send("cora", "{request} e{paging} {text}") == "ERR bad_query"
    }

    expect send("cora", "{request} nowhere{paging} (il") == "ERR no_edition"
    expect send("cora", "{request} e{paging}") == "ERR syntax"
  })
}

// ## Pasted strategies

const pasted_articles: List<Text> = [
  "Aspirin and warfarin",
  "Tumour growth in mice",
  "Tumours of rats",
  "Tumor uptake of [18F]FDG",
  "S. aureus 1:2 in CD4+ cells",
  "\u{2206}F508 carriers",
  "\u{394}F508 carriers",
]

// They're all sent on one connection, to FIND and to COUNT.
fn expect_bad_queries(texts: [Str]) {
  expect send("cora", "AUTH coordinator {token_of("cora")}") == "OK cora"
  for text in texts {
    expect send("cora", "FIND e 9 - {text}\nCOUNT e {text}") == "ERR bad_query\nERR bad_query"
  }
}

test "other databases' syntax is refused" {
  with_articles(pasted_articles, () => {
    expect_bad_queries([
      "tumo* NOT mice[tiab]",
      "aspirin.ti,ab.",
      "aspirin:ti,ab",
      "Aspirin/",
      "tumo?r",
      `"tumo?r growth"`,
      "tumour$",
      "tumour＊",
      "#1 AND #2",
      "tumo* AND -mice",
      "[18F]FDG",
      "1:2",
    ])
  })
}

test "other punctuation is still read as the end of a word, and all of it is in SEARCH" {
  with_articles(pasted_articles, () => {
    answers: List<(List<Text>, Text)> = [
      ([`tumo* NOT mice`], "3=1816915597, 4=1466331576"),
      ([`"[18F]FDG"`, `18F-FDG`], "4=2932663152"),
      ([`"S. aureus"`, `S.aureus`, `"1:2"`], "5=2458317122"),
      ([`CD4+`, `CD4-`], "5=1229158561"),
      ([`"-mice"`], "2=1622905965"),
      ([`deltaF508`], "7=2063608878"),
      ([`deltaF508 OR F508`], "6=2063608878, 7=2063608878"),
    ]

    for (texts, matches) in answers {
      for text in texts { expect found("e", text) == matches }
    }

    expect search("e", 10, "-", "tumour$ mice[tiab]").matches == "2=3245811930"
  })
}

test "an invisible character in an expression is skipped" {
  with_articles(pasted_articles, () => {
    for text in [
      "\u{feff}(aspirin OR warfarin)",
      "aspirin OR\u{2060} warfarin",
      "aspirin \u{200d} OR warfarin",
      "\u{feff}\"aspirin and\"",
    ] {
      expect found("e", text) == "1=3633831194"
    }

    for text in ["aspir*\u{2060}", "(aspirin)\u{200c}"] {
      expect found("e", text) == "1=1816915597"
    }

    expect_bad_queries(["\u{feff}-mice", "\u{feff}"])

    position = "3:1816915597:a63af547800d57d0ba81d7ebcc02a2f4"
    first = read_page("FIND e 1 - tumo*")
    expect first.position == position and first.fingerprint == "4e6028e241bfacb87250c8043ab23dc0"
    for text in ["tumo*", "tumo*\u{2060}"] {
      expect read_page("FIND e 9 {position} {text}").matches == "2=1622905965, 4=1466331576"
    }
  })
}

// ## Greek letters

const greek_articles: List<Text> = [
  "TNF-α blockade in arthritis",
  "TNF-alpha blockade in arthritis",
  "IL-1β activates NF-κB",
  "IL-1beta activates NF-kappaB",
  "β-blockers and beta agonists",
  "ΔF508 in γδ T cells",
  "5 \u{b5}g of a μ-opioid",
  "A mug of coffee in Gießen",
]

const greek_answers: List<(List<Text>, Text)> = [
  ([`TNF-α`, `TNF-alpha`, `"tnf ALPHA"`, `TNF-ά`, `TNF-𝛂`], "1=2612765722, 2=2612765722"),
  ([`IL-1β AND NF-kappaB`, `IL-1beta AND NF-κB`], "3=5225531444, 4=5225531444"),
  ([`NF-ϰB`], "3=2612765722, 4=2612765722"),
  ([`κ*`, `kap*`], "3=1306382861, 4=1306382861"),
  ([`β OR beta`], "5=2497112744"),
  ([`"beta block*"`], "5=3803495605"),
  ([`deltaF508`, `δf508`, `gammadelta`], "6=1827357339"),
  (["\u{b5}g", "\u{3bc}g"], "7=1692827964"),
  ([`mug`, `giessen`], "8=1692827964"),
  ([`μ-opioid`], "7=3385655928"),
  ([`arthritis NOT TNF-alpha`, `"NF-kappa B"`, `NF-kappa`, `"gamma delta"`, `mu-opioid`], ""),
]

test "a Greek letter and its name find the same articles, with the same scores" {
  with_articles(greek_articles, () => {
    for (texts, matches) in greek_answers {
      for text in texts { expect found("e", text) == matches }
    }

    for text in ["β", "beta", "β beta"] {
      expect search("e", 9, "-", text).matches == "5=2497112744"
    }
  })
}

test "a position passes from a Greek letter's name to the letter" {
  with_articles(greek_articles, () => {
    first = read_page("FIND e 1 - TNF-alpha")
    expect first.matches == "1=2612765722" and first.bound == "2612765722"
    expect read_page("FIND e 1 {first.position} TNF-α").matches == "2=2612765722"
    expect coordinator("FIND e 1 {first.position} (TNF-α)") == "ERR wrong_position"
  })
}

test "an article is saved with its Greek letters' names, up to a word's 200 bytes" {
  with_articles(greek_articles, () => {
    expect editor("PUT 1 TNF-alpha blockade in arthritis") == "OK 8"
    expect editor("PUT 9 {"α".repeat(41)}") == "OK 9" and coordinator("PUBLISH") == "OK a:9"
    _ = edition("f a:9")
    for text in ["α".repeat(40), "α".repeat(50), "alpha".repeat(40)] {
      expect found("f", text) == "9=2804180476"
    }

    expect found("f", "α".repeat(39)) == ""
  })
}

test "a look-alike of a Greek letter is missed, but README.md's queries find it" {
  (text, usual, other) = each(
    ("\u{2206}F508", "deltaF508", "F508"),
    ("TNF-\u{251}", "TNF-alpha", "TNF-\u{251}"),
    ("TGF-ß1", "TGF-beta1", "TGF-ß1"),
  )
  with_articles([text, usual], () => {
    fingerprint = edition("e a:2")
    expect coordinator("COUNT e {usual}\nCOUNT e {usual} OR {other}")
      == "OK {fingerprint} 1\nOK {fingerprint} 2"
  })
}

// ## Old versions

fn stored_versions() -> Size {
  wait(1s)
  stored_rows("articles.versions").size
}

test "an old version is kept for as long as an edition has it, and then removed" {
  with_shard(() => {
    _ = load_example()
    expect editor("DELETE 2\nPUT 3 draft\nPUT 3 final") == "OK 5\nOK 6\nOK 7"
    expect coordinator("PUBLISH") == "OK here:7"
    expect stored_versions() == 5
    expect search("e", 9, "-", "aspirin warfarin").matches == example_matches

    expect coordinator("DROP e") == "OK"
    expect stored_versions() == 3
  })
}

test "whatever fails, an edition's answers stay the same, and a confirmed edition is kept" {
  with_shard(() => {
    _ = load_example()
    expect editor("DELETE 2\nPUT 3 draft\nPUT 3 warfarin") == "OK 5\nOK 6\nOK 7"
    reply = simulate(() => {
      _ = coordinator("PUBLISH")
      coordinator("EDITION later here:7")
    })

    expect search("e", 9, "-", "aspirin warfarin").matches == example_matches
    if reply.starts_with("OK") {
      expect search("later", 9, "-", "draft warfarin").matches == "3=980829253"
    }
  })
}

test "whatever fails while an edition is dropped and swept, another keeps its answers" {
  with_shard(() => {
    _ = load_example()
    expect editor("DELETE 1\nPUT 3 draft\nPUT 3 warfarin") == "OK 5\nOK 6\nOK 7"
    expect coordinator("PUBLISH") == "OK here:7"
    _ = edition("later here:7 north:1")
    before = search("later", 9, "-", "aspirin warfarin")

    reply = simulate(() => {
      dropped = coordinator("DROP e")
      wait(1s)
      dropped
    })

    expect search("later", 9, "-", "aspirin warfarin") == before
    if coordinator("SEARCH e 9 - aspirin") == "ERR no_edition" {
      wait(2m)
      expect stored_versions() == 3
    } else {
      expect reply != "OK" and search("e", 9, "-", "aspirin warfarin").matches == example_matches
    }
  })
}

// ## Delivering summaries

// The test plays a peer at each of two ports.
fn with_peers(scenario: fn()) {
  flags = "--peer 127.0.0.1:9001 --peer 127.0.0.1:9002"
  with_shard(more_settings: "{flags} SHARD_TOKEN={token_of("here")}", scenario)
}

// Waits for the shard to call, and lets it sign in.
fn answer_call(connection: Str, port: net.Port) {
  listen_at(connection, port)
  expect write_bytes(connection, "", 31s).bytes() == "AUTH peer {token_of("here")}\n"
  expect send(connection, "OK here") == "SHARDS"
}

test "a peer that was down gets just the newest summary, though another peer never answers" {
  with_peers(() => {
    listen_at("silent", 9001)
    since = checkpoint()
    expect editor("PUT 1 aspirin") == "OK 1" and coordinator("PUBLISH") == "OK here:1"
    expect editor("PUT 2 Aspirin, μ") == "OK 2" and coordinator("PUBLISH") == "OK here:2"
    wait(5s)

    answer_call("north", 9002)
    expect send("north", "OK 0") == "SUMMARY 2 2 3\naspirin 2\nμ 1\nEND"
    expect since.was_logged("can't deliver") and not since.was_logged(token_of("here"))
  })
}

test "a summary isn't sent to a peer that has it, but is sent again if the peer loses it" {
  with_peers(() => {
    expect coordinator("PUBLISH") == "OK here:0"
    answer_call("north", 9001)
    reply = write_bytes("north", "{coordinator("SHARDS")}\n", 1s)
    expect reply.bytes() == "" and reply.is_closed()

    answer_call("north", 9001)
    expect send("north", "OK 0") == "SUMMARY 0 0 0\nEND"
  })
}

test "a delivery that's refused, or gets a senseless reply, is soon tried again" {
  with_peers(() => {
    expect coordinator("PUBLISH") == "OK here:0"
    answer_call("north", 9001)
    if each(true, false) { expect send("north", "OK 0") == "SUMMARY 0 0 0\nEND" }
    expect write_bytes("north", "ERR down\n", 100ms).is_closed()

    listen_at("again", 9001)
    expect write_bytes("again", "", 2s).bytes().starts_with("AUTH")
  })
}

test "nothing is sent to a peer that takes this shard for another" {
  with_peers(() => {
    listen_at("north", 9001)
    expect coordinator("PUBLISH") == "OK here:0"
    expect write_bytes("north", "", 1s).bytes().starts_with("AUTH")
    reply = write_bytes("north", "OK south\n", 1s)
    expect reply.bytes() == "" and reply.is_closed()
  })
}
