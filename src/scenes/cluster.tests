// Runs three copies of the real main. Two peers divide the articles between them, and a third holds
// them all. Their answers are compared with each other's, and with a plain model.
import net
import random
import server/scenarios { HostProcess, close, connect_to, start_command, wait, write_bytes }
import ../main
import ./helpers { token_of }

with scenarios

table Shard | port: net.Port | peer_flag: Str {
  north     | 9001           | " --peer 127.0.0.1:9002"
  south     | 9002           | " --peer 127.0.0.1:9001"
  whole     | 9003           | ""
}

fn Shard.start(self) -> HostProcess {
  process = start_command(
    "SHARD_TOKEN={token_of(@name)} --name {@name} --listen 127.0.0.1:{@port} --data {@name}{@peer_flag}"
  )
  wait(1s)
  process
}

// Returns the lines of a reply that begins with OK.
fn Shard.ask(self, role: Str, request: Str) -> List<Text> {
  connect_to("client", @port)
  expect write_bytes("client", "AUTH {role} {token_of(role)}\n", 5s).bytes() == "OK {role}\n"
  reply = write_bytes("client", "{request}\n", 5s).bytes().utf8_lossy()
  close("client")
  expect reply.starts_with("OK")
  reply.lines().map(line => copy line)
}

// Someone who's paging through a query's matches. Each match is its score and its article.
data Reader {
  shard: Shard,
  edition: Int,
  request: Text = "SEARCH",
  text: Text,
  matches: List<(Int, Int)> = [],
  position: Text? = "-",
  bound: Text = "",
}

fn Reader.read_page(edit self, size: Int) {
  position = @position else return
  reply = @shard.ask("coordinator", "{@request} e{@edition} {size} {position} {@text}")
  for at, line in reply[1..] {
    [article, score] = line.words().list() else panic("not a match")
    if at == 0 and position != "-" { expect score == @bound }
    @matches.push((score.to_int() else panic("no score"), article.to_int() else panic("no id")))
  }

  [_, _, _, bound, next] = reply[0].words().list() else panic("not a page")
  @position = if next == "-" { none } else { some(next) }
  @bound = bound
}

// Follows the positions to the end.
fn Reader.read_rest(take self, page_size: Int) -> List<(Int, Int)> {
  while @position is not none { @read_page(page_size) }
  take @matches
}

fn Shard.read_all(self, edition: Int, page_size: Int, text: Str) -> List<(Int, Int)> {
  Reader { shard: self, edition, text }.read_rest(page_size)
}

// COUNT has to agree.
fn Shard.find_all(self, edition: Int, page_size: Int, text: Str) -> List<(Int, Int)> {
  matches = Reader { shard: self, edition, request: "FIND", text }.read_rest(page_size)
  expect @ask("coordinator", "COUNT e{edition} {text}")[0].ends_with(" {matches.size}")
  matches
}

// ## The model

// The named words are common, so there are many ties. Some begin alike, and some aren't ASCII.
type GeneNumber = Int where 0 <= it < 300

type Word =
  | aspirin
  | bleeding
  | clot
  | clots
  | sjogren
  | giessen
  | beta
  | micro
  | sequence
  | gene(GeneNumber)

type Abstract = List<Word> where it.size <= 12
type Article = Int where 1 <= it <= 60
type Library = Map<Article, Abstract>
type Query = List<Word> where 1 <= it.size <= 6

// Every edition is searched for this, as well as for a query of the round's own.
const usual_query: Query = [:aspirin, :clot]

// A word is spelled in two ways, which mustn't be told apart.
fn Word.spelling(self, is_plain: Bool) -> Text {
  match self {
    :aspirin => if is_plain { "aspirin" } else { "Aspirin" }
    :bleeding => if is_plain { "bleeding" } else { "bleed\u{ad}ing" }
    :clot => if is_plain { "clot" } else { "CLOT" }
    :clots => if is_plain { "clots" } else { "(clots)" }
    :sjogren => if is_plain { "sjogren" } else { "Sjögren" }
    :giessen => if is_plain { "GIESSEN" } else { "Gie\u{200c}ßen" }
    :beta => if is_plain { "beta" } else { "β" }
    :micro => if is_plain { "μ" } else { "Μ" }
    :sequence => "acgt".repeat(if is_plain { 50 } else { 60 })
    :gene(number) => if is_plain { "p{number}" } else { "P{number}" }
  }
}

// What follows each word in a text. The model doesn't know of it, since it mustn't change a score.
table Ending   | sign: Str {
  space        | " "
  registered   | "®"
  trademark    | "™"
  service_mark | "℠"
  circled_r    | "Ⓡ"
}

fn text_of(words: [Word], ending: Ending) -> Text {
  var text = ""
  for at, word in words { text.add("{word.spelling(at % 2 == 0)}{ending.sign}") }
  text
}

fn model_score(library: Library, query: Query, words: Abstract) -> F64 {
  articles = F64(library.size)
  average_length = F64(library.values().sum(other => other.size)) / articles
  var score = 0.0
  for word in Set.of(query) {
    with_word = F64(library.values().count(other => other.has(word)))
    times = F64(words.count(other => other == word))
    rarity = (1.0 + (articles - with_word + 0.5) / (with_word + 0.5)).ln()
    score += rarity * times * 2.2 / (times + 1.2 * (0.25 + 0.75 * F64(words.size) / average_length))
  }

  score
}

fn check_edition(edition: Int, library: Library, query: Query, ending: Ending) {
  text = text_of(query, ending)
  whole = Shard.whole.read_all(edition, 1000, text)
  matching = library.filter((_, words) => words.any(word => query.has(word))).keys()
  expect whole.map(found => found.1).sorted() == matching.map(article => Int(article)).sorted()
  for (score, article) in whole {
    words = library.get(article) else panic("it matched")

    // Each word's part of a score is rounded to within four billionths.
    expect (F64(score) / 1e9 - model_score(library, query, words)).abs()
      < 4e-9 * F64(Set.of(query).size)
  }

  divided = Shard.north.read_all(edition, 1, text) + Shard.south.read_all(edition, 2, text)
  expect divided.sorted_by(((score, article)) => (-score, article)) == whole

  alternatives = query.map(word => word.spelling(false)).join(" OR ")
  expect Shard.whole.find_all(edition, 1000, alternatives) == whole
}

// ## The model of strategies

// A word in its plain spelling, or the start of one.
data Part { letters: Text, has_star: Bool }

type Strategy = term(List<Part>) | group(operator: Text, List<Strategy>)

fn Word.letters(self) -> Text { @spelling(true).lower_ascii() }

fn Part.fits(self, word: Word) -> Bool {
  word.letters() == @letters or (@has_star and word.letters().starts_with(@letters))
}

fn Strategy.written(self) -> Text {
  match self {
    :term(parts) => {
      written = parts.map(part => part.letters.upper_ascii() + "*".repeat(Int(part.has_star)))
      has_inner_star = parts[..parts.size - 1].any(part => part.has_star)
      if has_inner_star { "\"{written.join(" ")}\"" } else { written.join("-") }
    }
    :group(operator, operands) => "({operands.map(it => it.written()).join(" {operator} ")})"
  }
}

fn Strategy.accepts(self, words: [Word]) -> Bool {
  match self {
    :term(parts) => {
      for start in 0..words.size - parts.size + 1 {
        if not List.filled_by(parts.size, at => parts[at].fits(words[start + at])).has(false) {
          return true
        }
      }

      false
    }
    :group(operator, operands) => {
      accepting = operands.count(operand => operand.accepts(words))
      match operator {
        "AND" => accepting == operands.size
        "OR" => accepting > 0
        else => accepting == 1 and operands[0].accepts(words)
      }
    }
  }
}

fn Strategy.scored_parts(self) -> List<Part> {
  match self {
    :term(parts) => parts
    :group("NOT", operands) => operands[0].scored_parts()
    :group(_, operands) => operands.flat_map(operand => operand.scored_parts())
  }
}

fn Part.model_rarity(self, library: Library) -> F64 {
  var counts = Map<Word, Int>()
  for _, words in library {
    for word in Set.of(words.filter(it => @fits(it))) { counts.increment(word) }
  }

  ((F64(library.size) + 1.0) / (F64(counts.values().max() else 0) + 0.5)).ln()
}

// Its terms are taken from the articles run together, so that phrases often match or just miss.
fn draw_strategy(edit rng: random.Rng, library: Library, depth: Int) -> Strategy {
  if depth > 0 and rng.below(4) > 0 {
    operator = ["AND", "OR", "NOT"][rng.below(3)]
    size = 2 + rng.below(2)
    return :group(operator, List.filled_by(size, _ => draw_strategy(edit rng, library, depth - 1)))
  }

  source = library.values().flat_map(words => words) + usual_query
  phrase = source[rng.below(source.size)..].first_items(1 + rng.below(1 + rng.below(3)))
  :term(phrase.map(word => {
    letters = word.letters()
    has_star = rng.below(2) == 0
    size = if has_star and letters.is_ascii() { 1 + rng.below(letters.size) } else { letters.size }
    Part { letters: letters[..size], has_star }
  }))
}

fn check_strategy(edition: Int, library: Library, strategy: Strategy) {
  text = strategy.written()
  whole = Shard.whole.find_all(edition, 1000, text)
  matching = library.filter((_, words) => strategy.accepts(words)).keys()
  expect whole.map(found => found.1).sorted() == matching.map(article => Int(article)).sorted()

  rarities = Map.of(strategy.scored_parts(), part => (part, part.model_rarity(library)))
  average_length = F64(library.values().sum(words => words.size)) / F64(library.size)
  for (score, article) in whole {
    words = library.get(article) else panic("it matched")
    var expected = 0.0
    for part, rarity in rarities {
      times = F64(words.count(word => part.fits(word)))
      expected += rarity * times * 2.2 / (times + 0.3 + 0.9 * F64(words.size) / average_length)
    }

    expect (F64(score) / 1e9 - expected).abs() < 4e-9 * F64(rarities.size)
  }

  divided = Shard.north.find_all(edition, 3, text) + Shard.south.find_all(edition, 2, text)
  expect divided.sorted_by(((score, article)) => (-score, article)) == whole
}

// ## The comparison

// A round makes some edits, and then an edition. An article that's put on one peer leaves the
// other.
type Edit = put(Article, Abstract, Ending, is_north: Bool) | delete(Article)
type Edits = List<Edit> where it.size <= 60

data Round {
  edits: Edits,
  drops_oldest: Bool,
  kills: Shard?,
  query: Query = [:bleeding],
  query_ending: Ending = :space,
  strategy_seed: u32 = 0,
}

type Rounds = List<Round> where it.size <= 4

fn apply(change: Edit, edit library: Library) {
  match change {
    :put(article, words, ending, is_north) => {
      (holder, other) = if is_north {
        (Shard.north, Shard.south)
      } else {
        (Shard.south, Shard.north)
      }

      library[article] = words
      for shard in [holder, :whole] {
        _ = shard.ask("editor", "PUT {article} {text_of(words, ending)}")
      }

      _ = other.ask("editor", "DELETE {article}")
    }
    :delete(article) => {
      library.swap_remove(article)
      for shard in Shard.all { _ = shard.ask("editor", "DELETE {article}") }
    }
  }
}

fn make_edition(edition: Int) {
  [north, south, whole] = Shard.all.map(shard => copy shard.ask("coordinator", "PUBLISH")[0][3..])
    else panic("there are three shards")
  wait(1s)
  expect Shard.north.ask("coordinator", "EDITION e{edition} {north} {south}")
    == Shard.south.ask("coordinator", "EDITION e{edition} {south} {north}")
  _ = Shard.whole.ask("coordinator", "EDITION e{edition} {whole}")
}

fn tokens() -> List<Text> {
  [
    "EDITOR_TOKENS=editor:{token_of("editor")}",
    "COORDINATOR_TOKENS=coordinator:{token_of("coordinator")}",
    "PEER_TOKENS=north:{token_of("north")},south:{token_of("south")}",
  ]
}

fn play(rounds: Rounds) {
  scenarios.run(main.main, autostart: false, settings: tokens(), () => {
    var processes = Shard.all.map(shard => shard.start())
    var library = Library(), editions = List<(Int, Library)>(), readers = List<Reader>()
    for number, round in rounds {
      for change in round.edits { apply(change, edit library) }

      make_edition(number)
      editions.push((number, library))
      var rng = random.new(Int(round.strategy_seed) + number)
      strategy = draw_strategy(edit rng, library, depth: 1)
      for shard in Shard.all {
        readers.push(Reader { shard, edition: number, text: text_of(round.query, :space) })
        readers.push(Reader { shard, edition: number, request: "FIND", text: strategy.written() })
      }

      if round.drops_oldest {
        (oldest, _) = editions.remove(0)
        readers.retain(reader => reader.edition != oldest)
        for shard in Shard.all { _ = shard.ask("coordinator", "DROP e{oldest}") }
      }

      if round.kills is some(shard) {
        processes[Int(shard)].signal(:kill)
        wait(1s)
        processes[Int(shard)] = shard.start()
      }

      for (edition, as_it_was) in editions {
        for query in [usual_query, round.query] {
          check_edition(edition, as_it_was, query, round.query_ending)
        }

        for depth in 0..4 {
          check_strategy(edition, as_it_was, draw_strategy(edit rng, as_it_was, depth))
        }
      }

      // These read one match a round, so edits, sweeps and crashes come between their pages.
      for edit reader in readers { reader.read_page(1) }
    }

    for reader in readers {
      restarted = Reader { ..reader, matches: [], position: "-" }
      expect reader.read_rest(3) == restarted.read_rest(1000)
    }
  })
}

// With only six articles, many edits replace or move one.
fn Edit.crowded(self) -> Edit {
  match self {
    :put(article, words, ending, is_north) => :put(1 + article % 6, words, ending, is_north)
    :delete(article) => :delete(1 + article % 6)
  }
}

test "every edition ranks as one shard would, however the articles are divided" (rounds: Rounds) {
  set_time_limit(120s)
  is_crowded = each(true, false)
  play(rounds.map(round => Round {
    ..round,
    edits: round.edits.map(change => if is_crowded { change.crowded() } else { change }),
  }))
}

test "an article keeps its score when it moves to another shard" {
  first: Edits = [
    :put(1, [:aspirin, :clot], :space, is_north: true),
    :put(2, [:aspirin], :space, is_north: true),
    :put(3, [:aspirin], :space, is_north: true),
    :put(4, [:aspirin], :space, is_north: false),
    :put(5, [:bleeding, :clot, :clot], :space, is_north: false),
  ]

  play([
    Round { edits: first, drops_oldest: false, kills: none },
    Round {
      edits: [:put(1, [:aspirin, :clot], :space, is_north: false)],
      drops_oldest: false,
      kills: :south,
    },
    Round {
      edits: [:delete(2), :put(3, [], :space, is_north: true)],
      drops_oldest: true,
      kills: :north,
    },
  ])
}

test "a name scores the same on any shard, whatever sign follows it in an abstract or a query" {
  edits: Edits = [
    :put(1, [:aspirin, :clot], :space, is_north: true),
    :put(2, [:aspirin, :clot], :registered, is_north: false),
    :put(3, [:aspirin, :clot], :trademark, is_north: true),
    :put(4, [:aspirin, :clot], :service_mark, is_north: false),
  ]

  play([Round { edits, drops_oldest: false, kills: none, query_ending: each(Ending.all) }])
}

// Generated rounds tend to be small. Here a summary has about a hundred words, most of which only
// one peer has.
test "so does an edition of many articles with a large vocabulary" {
  set_time_limit(120s)
  var rng = random.new(each(1, 2)), rounds: Rounds = []
  for number in 0..3 {
    var edits: Edits = []
    for _ in 0..50 {
      words = List.filled_by(rng.below(13), _ => draw_word(edit rng))
      edits.push(:put(1 + rng.below(60), words, :space, is_north: rng.below(3) > 0))
    }

    query = List.filled_by(6, _ => draw_word(edit rng))
    rounds.push(Round { edits, drops_oldest: number == 2, kills: Shard.all[number], query })
  }

  play(rounds)
}

fn draw_word(edit rng: random.Rng) -> Word {
  named: List<Word> = [
    :aspirin,
    :bleeding,
    :clot,
    :clots,
    :sjogren,
    :giessen,
    :beta,
    :micro,
    :sequence,
  ]
  if rng.below(3) == 0 {
    named[rng.below(named.size)]
  } else {
    :gene(rng.below(1 + rng.below(300)))
  }
}

test "a shard accepts another's position, and leaves out its own matches before that place" {
  scenarios.run(main.main, autostart: false, settings: tokens(), () => {
    _processes = [Shard.north, Shard.south].map(shard => shard.start())
    _ = Shard.north.ask("editor", "PUT 1 aspirin dose\nPUT 2 aspirin dose trial")
    _ = Shard.south.ask("editor", "PUT 3 aspirin\nPUT 4 aspirin dose trial report")
    for shard in [Shard.north, :south] { _ = shard.ask("coordinator", "PUBLISH") }
    wait(1s)
    for shard in [Shard.north, :south] {
      _ = shard.ask("coordinator", "EDITION e0 north:2 south:2")
    }

    expect Shard.south.read_all(0, 9, "aspirin") == [(139634417, 3), (84596033, 4)]

    var first = Reader { shard: :north, edition: 0, text: "aspirin" }
    first.read_page(1)
    expect first.matches == [(114749075, 1)]
    position = first.position else panic("north has another match")
    expect Shard.south.ask("coordinator", "SEARCH e0 9 {position} aspirin")[1..] == ["4 84596033"]
  })
}

test "whatever fails while a summary is delivered, the peer ends up with just that one" {
  set_time_limit(120s)
  scenarios.run(main.main, autostart: false, settings: tokens(), () => {
    peers = [Shard.north, Shard.south].map(shard => (shard, shard.start()))
    _ = Shard.north.ask("editor", "PUT 1 aspirin")
    _ = Shard.north.ask("coordinator", "PUBLISH")
    wait(1s)
    expect Shard.south.ask("coordinator", "SHARDS")[1].starts_with("north:1 1 1 ")

    _ = Shard.north.ask("editor", "PUT 2 aspirin and clot")
    connect_to("publisher", Shard.north.port)
    simulate(() => {
      _ = write_bytes("publisher", "AUTH coordinator {token_of("coordinator")}\nPUBLISH\n", 5s)
      wait(1s)
    })

    // A simulation doesn't restart the commands that it stops or kills.
    for (shard, process) in peers {
      if process.exit_code() is some(0 | 137) { _ = shard.start() }
    }

    // If the first was saved, this changes nothing, so the shard has to try again by itself.
    expect Shard.north.ask("coordinator", "PUBLISH") == ["OK north:2"]
    wait(3m)
    expect Shard.south.ask("coordinator", "SHARDS") == Shard.north.ask("coordinator", "SHARDS")
  })
}
