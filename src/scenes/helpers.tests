// What the scenes share. A scene runs the real main on a simulated network, disk and clock.
import server/scenarios { close, write_bytes }
import ../main

// ## Starting a shard

pub fn token_of(name: Str) -> Text { "the-secret-token-of-{name}" }

fn tokens_for(names: [Str]) -> Text { names.map(name => "{name}:{token_of(name)}").join(",") }

pub fn tokens() -> List<Text> {
  [
    "EDITOR_TOKENS={tokens_for(["ed"])}",
    "COORDINATOR_TOKENS={tokens_for(["cora"])}",
    "PEER_TOKENS={tokens_for(["here", "north", "south", "p"])}",
  ]
}

pub fn with_shard(name: Str = "here", more_settings: Str = "", scenario: fn()) {
  given = "--name {name} --listen 127.0.0.1:8090 --data data {more_settings}"
  settings = given.words().map(setting => copy setting) + tokens()
  scenarios.run(main.main, settings: settings, scenario)
}

// The shard a, with these texts as the articles 1, 2, 3 and so on of the edition e.
pub fn with_articles(texts: [Text], scenario: fn()) {
  with_shard(name: "a", () => {
    for at, text in texts { expect editor("PUT {at + 1} {text}") == "OK {at + 1}" }
    expect coordinator("PUBLISH") == "OK a:{texts.size}"
    _ = edition("e a:{texts.size}")
    scenario()
  })
}

// Makes the edition e, in which aspirin is rare here and common in the north.
pub fn load_example() -> Text {
  expect editor("PUT 1 Aspirin\nPUT 2 warfarin\nPUT 3 warfarin\nPUT 4 heparin")
    == "OK 1\nOK 2\nOK 3\nOK 4"
  expect coordinator("PUBLISH") == "OK here:4"
  expect peer("north", "SUMMARY 1 5 5\naspirin 5\nEND") == "OK"
  edition("e here:4 north:1")
}

// Each article is of average length, so its score is ln((articles + 1) / (with the word + 0.5)).
pub const example_matches = "2=1386294361, 3=1386294361, 1=430782916"

// ## Requests

// Sends lines on the named connection, which stays open. Returns the reply, which is empty if there
// wasn't one.
pub fn send(connection: Str, lines: Str) -> Text {
  write_bytes(connection, "{lines}\n", 10s).bytes().utf8_lossy().trim_end()
}

// Signs in on a new connection, sends a request and returns its reply.
pub fn ask(role: Str, name: Str, request: Str) -> Text {
  connection = "{name}-{Random.below(1 << 50)}"
  if send(connection, "AUTH {role} {token_of(name)}") != "OK {name}" { return "" }
  reply = send(connection, request)
  close(connection)
  reply
}

pub fn editor(request: Str) -> Text { ask("editor", "ed", request) }

pub fn coordinator(request: Str) -> Text { ask("coordinator", "cora", request) }

pub fn peer(name: Str, request: Str) -> Text { ask("peer", name, request) }

// The reply to SHARDS, without its first line and its digests.
pub fn shards() -> List<Text> {
  coordinator("SHARDS").lines()[1..].map(line => copy line.cut_last(' ').0)
}

// Makes an edition, and returns its fingerprint.
pub fn edition(name_and_sources: Str) -> Text {
  reply = coordinator("EDITION {name_and_sources}")
  expect reply.starts_with("OK ")
  reply[3..]
}

// `matches` has `article=score` for each, with commas between them.
pub data ShownPage { fingerprint: Text, bound: Text, position: Text, matches: Text }

pub fn read_page(request: Str) -> ShownPage {
  lines = coordinator(request).lines().map(line => copy line)
  ["OK", count, fingerprint, bound, next] = lines[0].words().list() else panic("got {lines[0]}")
  expect count.to_int() == lines.size - 1
  matches = lines[1..].map(line => {
    [article, score] = line.split(' ').list() else panic("got {line}")
    "{article}={score}"
  })

  ShownPage { fingerprint, bound, position: next, matches: matches.join(", ") }
}

pub fn search(edition_name: Str, size: Int, position: Str, text: Str) -> ShownPage {
  read_page("SEARCH {edition_name} {size} {position} {text}")
}

// All of an expression's matches. COUNT has to agree.
pub fn found(edition_name: Str, text: Str) -> Text {
  page = read_page("FIND {edition_name} 9 - {text}")
  expect page.bound == "-" and page.position == "-"
  count = page.matches.count("=")
  expect coordinator("COUNT {edition_name} {text}") == "OK {page.fingerprint} {count}"
  page.matches
}
