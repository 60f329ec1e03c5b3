// Runs three copies of the real main. Two peers divide the articles between them, and a third holds
// them all. Their answers are compared with each other's, and with a plain model.
import net
import server/scenarios { HostProcess, close, connect_to, start_command, wait, write_bytes }
import ./main

with scenarios

table Shard | port: net.Port | peer_flag: Str {
  north     | 9001           | " --peer 127.0.0.1:9002"
  south     | 9002           | " --peer 127.0.0.1:9001"
  whole     | 9003           | ""
}

fn token_of(name: Str) -> Text { "the-secret-token-of-{name}" }

fn Shard.start(self) -> HostProcess {
  process = start_command(
    "SHARD_TOKEN={token_of(@name)} --name {@name} --listen 127.0.0.1:{@port} --data {@name}{@peer_flag}"
  )
  wait(1s)
  process
}

// Returns the lines of a reply that begins with OK.
fn Shard.ask(self, role: Str, request: Str) -> List<Text> {
  connect_to("client", @port)
  expect write_bytes("client", "AUTH {role} {token_of(role)}\n", 5s).bytes() == "OK {role}\n"
  reply = write_bytes("client", "{request}\n", 5s).bytes().utf8_lossy()
  close("client")
  expect reply.starts_with("OK")
  reply.lines().map(line => copy line)
}

// Follows the positions to the end, and returns each match as its score and its article.
fn Shard.read_all(self, edition: Int, page_size: Int, ending: Ending) -> List<(Int, Int)> {
  var matches = List<(Int, Int)>(), position = "-", bound = ""
  loop {
    reply = @ask("coordinator", "SEARCH e{edition} {page_size} {position} {text_of(query, ending)}")
    for at, line in reply[1..] {
      [article, score] = line.words().list() else panic("not a match")
      if at == 0 and position != "-" { expect score == bound }
      matches.push((score.to_int() else panic("no score"), article.to_int() else panic("no id")))
    }

    [_, _, _, next_bound, next] = reply[0].words().list() else panic("not a page")
    if next == "-" { return matches }
    position = next
    bound = next_bound
  }
}

// ## The model

// With so few words and articles, there are many ties and replacements.
type Word = aspirin | bleeding | clot
type Abstract = List<Word> where it.size <= 4
type Article = Int where 1 <= it <= 6
type Library = Map<Article, Abstract>

const query: List<Word> = [:aspirin, :clot]

// What follows each word in a text. The model doesn't know of it, since it mustn't change a score.
table Ending   | sign: Str {
  space        | " "
  registered   | "®"
  trademark    | "™"
  service_mark | "℠"
}

fn text_of(words: [Word], ending: Ending) -> Text {
  words.map(word => "{word.name}{ending.sign}").join("")
}

fn model_score(library: Library, words: Abstract) -> F64 {
  articles = F64(library.size)
  average_length = F64(library.values().sum(other => other.size)) / articles
  var score = 0.0
  for word in query {
    with_word = F64(library.values().count(other => other.has(word)))
    times = F64(words.count(other => other == word))
    rarity = (1.0 + (articles - with_word + 0.5) / (with_word + 0.5)).ln()
    score += rarity * times * 2.2 / (times + 1.2 * (0.25 + 0.75 * F64(words.size) / average_length))
  }

  score
}

fn check_edition(edition: Int, library: Library, ending: Ending) {
  whole = Shard.whole.read_all(edition, 1000, ending)
  matching = library.filter((_, words) => words.any(word => query.has(word))).keys()
  expect whole.map(found => found.1).sorted() == matching.map(article => Int(article)).sorted()
  for (score, article) in whole {
    words = library.get(article) else panic("it matched")
    expect (F64(score) / 1e9 - model_score(library, words)).abs() < 1e-8
  }

  divided = Shard.north.read_all(edition, 1, ending) + Shard.south.read_all(edition, 2, ending)
  expect divided.sorted_by(((score, article)) => (-score, article)) == whole
}

// ## The comparison

// A round makes some edits, and then an edition. An article that's put on one peer leaves the
// other.
type Edit = put(Article, Abstract, Ending, is_north: Bool) | delete(Article)
type Edits = List<Edit> where it.size <= 8
data Round { edits: Edits, drops_oldest: Bool, kills: Shard?, query_ending: Ending = :space }
type Rounds = List<Round> where it.size <= 4

fn apply(change: Edit, edit library: Library) {
  match change {
    :put(article, words, ending, is_north) => {
      (holder, other) = if is_north {
        (Shard.north, Shard.south)
      } else {
        (Shard.south, Shard.north)
      }

      library[article] = words
      for shard in [holder, :whole] {
        _ = shard.ask("editor", "PUT {article} {text_of(words, ending)}")
      }

      _ = other.ask("editor", "DELETE {article}")
    }
    :delete(article) => {
      library.swap_remove(article)
      for shard in Shard.all { _ = shard.ask("editor", "DELETE {article}") }
    }
  }
}

fn make_edition(edition: Int) {
  [north, south, whole] = Shard.all.map(shard => copy shard.ask("coordinator", "PUBLISH")[0][3..])
    else panic("there are three shards")
  wait(1s)
  expect Shard.north.ask("coordinator", "EDITION e{edition} {north} {south}")
    == Shard.south.ask("coordinator", "EDITION e{edition} {south} {north}")
  _ = Shard.whole.ask("coordinator", "EDITION e{edition} {whole}")
}

fn play(rounds: Rounds) {
  tokens = [
    "EDITOR_TOKENS=editor:{token_of("editor")}",
    "COORDINATOR_TOKENS=coordinator:{token_of("coordinator")}",
    "PEER_TOKENS=north:{token_of("north")},south:{token_of("south")}",
  ]

  scenarios.run(main.main, autostart: false, settings: tokens, () => {
    var processes = Shard.all.map(shard => shard.start())
    var library = Library(), editions = List<(Int, Library)>()
    for number, round in rounds {
      for change in round.edits { apply(change, edit library) }

      make_edition(number)
      editions.push((number, library))
      if round.drops_oldest {
        (oldest, _) = editions.remove(0)
        for shard in Shard.all { _ = shard.ask("coordinator", "DROP e{oldest}") }
      }

      if round.kills is some(shard) {
        processes[Int(shard)].signal(:kill)
        wait(1s)
        processes[Int(shard)] = shard.start()
      }

      for (edition, as_it_was) in editions { check_edition(edition, as_it_was, round.query_ending) }
    }
  })
}

test "every edition ranks as one shard would, however the articles are divided" (rounds: Rounds) {
  set_time_limit(120s)
  play(rounds)
}

test "an article keeps its score when it moves to another shard" {
  first: Edits = [
    :put(1, [:aspirin, :clot], :space, is_north: true),
    :put(2, [:aspirin], :space, is_north: true),
    :put(3, [:aspirin], :space, is_north: true),
    :put(4, [:aspirin], :space, is_north: false),
    :put(5, [:bleeding, :clot, :clot], :space, is_north: false),
  ]

  play([
    Round { edits: first, drops_oldest: false, kills: none },
    Round {
      edits: [:put(1, [:aspirin, :clot], :space, is_north: false)],
      drops_oldest: false,
      kills: :south,
    },
    Round {
      edits: [:delete(2), :put(3, [], :space, is_north: true)],
      drops_oldest: true,
      kills: :north,
    },
  ])
}

test "a name scores the same on any shard, whatever sign follows it in an abstract or a query" {
  edits: Edits = [
    :put(1, [:aspirin, :clot], :space, is_north: true),
    :put(2, [:aspirin, :clot], :registered, is_north: false),
    :put(3, [:aspirin, :clot], :trademark, is_north: true),
    :put(4, [:aspirin, :clot], :service_mark, is_north: false),
  ]

  play([Round { edits, drops_oldest: false, kills: none, query_ending: each(Ending.all) }])
}
