// Parses requests and formats replies. A request is one line, except that a summary's words follow
// on lines of their own.
import server/listener
import ./articles { ArticleId, Revision }
import ./paging { Match, PageSize }
import ./queries { Answer, Position, Query }
import ./statistics { Name, Source, Sources }
import ./summary { ArticleCount, Builder, Summary, TotalLength, is_digest }

pub const max_line_size = 64 << 10

pub data SummaryHeader { number: Revision, articles: ArticleCount, total_length: TotalLength }

pub type Request =
  | put(ArticleId, text: Text)
  | delete(ArticleId)
  | summary(SummaryHeader)
  | publish
  | shards
  | forget(shard: Name)
  | edition(Name, Sources)
  | editions
  | drop(edition: Name)
  | search(Query)
  | find(Query)
  | count(edition: Name, expression: Text)

pub fn parse(line: [u8]) -> Request? {
  // A search goes on from the position in its line, and starts again only if that's `-`.
  claim if result is some(:search(query) | :find(query)) {
    line.word_list().get(3) is some(field)
      and if query.position is some(position) {
        parse_position(field) == position
      } else {
        field == "-"
      }
  }

  text = try line.utf8()
  if text.strip_prefix("PUT ") is some(rest) {
    (article, abstract) = rest.cut(' ')
    return :put(try parse_article(article), try abstract)
  }

  fields = text.words().list()
  match fields {
    ["DELETE", article] => :delete(try parse_article(article))
    ["SUMMARY", number, article_count, total_length] => :summary(SummaryHeader {
      number: try parse_revision(number),
      articles: try ArticleCount.of(try article_count.parse_digits(10)),
      total_length: try TotalLength.of(try total_length.parse_digits(10)),
    })
    ["PUBLISH"] => :publish
    ["SHARDS"] => :shards
    ["FORGET", shard] => :forget(try Name.of(shard))
    ["EDITION", name, ..] => :edition(try Name.of(name), try parse_sources(fields[2..]))
    ["EDITIONS"] => :editions
    ["DROP", name] => :drop(try Name.of(name))
    ["SEARCH", ..] => :search(try parse_query(fields))
    ["FIND", ..] => :find(try parse_query(fields))
    ["COUNT", edition, _, ..] => :count(try Name.of(edition), fields[2..].join(" "))
    else => none
  }
}

fn parse_query(fields: [Str]) -> Query? {
  [_, edition, size, position, _, ..] = fields else return none
  Query {
    edition: try Name.of(edition),
    size: try PageSize.of(try size.parse_digits(10)),
    position: if position == "-" { none } else { some(try parse_position(position)) },
    text: fields[4..].join(" "),
  }
}

fn parse_article(text: Str) -> ArticleId? { ArticleId.of(try text.parse_digits(10)) }

fn parse_revision(text: Str) -> Revision? { Revision.of(try text.parse_digits(10)) }

// They may come in any order, but no shard may come twice.
fn parse_sources(labels: [Str]) -> Sources? {
  var sources = List<Source>()
  for label in labels {
    (shard, number) = label.cut(':')
    sources.push(Source { shard: try Name.of(shard), number: try parse_revision(try number) })
  }

  Sources.of(sources.sorted_by(source => source.shard[..]))
}

fn format_position(position: Position) -> Text {
  "{position.after.article}:{position.after.score}:{position.tag}"
}

fn parse_position(text: Str) -> Position? {
  [article, score, tag] = text.split(':').list() else return none
  after = Match {
    article: try parse_article(article),
    score: try Size.of(try score.parse_digits(10)),
  }

  Position { after, tag }
}

// A position that the shard has written is one field of a line, and reads back as it was.
pub proof fn position_reads_back(position: Position) {
  require is_digest(position.tag)

  spec text = format_position(position)
  claim parse_position(text) == position
  claim text != "-" and text.bytes.word_list() == [text.bytes]
}

// Reads the lines that follow a summary's header. END can't be a word, since it's in capitals.
pub fn read_summary(edit connection: listener.Connection, header: SummaryHeader) -> Summary {
  // A summary is only returned once its END has been read, and has its header's totals.
  claim if succeeds {
    last listener.Connection.read_line returned line and line == "END"
  }

  claim if succeeds {
    result.is_well_formed()
      and result.articles == header.articles
      and result.total_length == header.total_length
  }

  var builder = Builder(header.articles, header.total_length)
  loop {
    line = connection.read_line(max_line_size)
    if line == "END" { return builder.finish() }
    builder.add_line(line)
  }
}

pub fn send_summary(edit connection: listener.Connection, number: Revision, summary: Summary) {
  connection.send("SUMMARY {number} {summary.articles} {summary.total_length}\n")
  connection.send(summary.listing)
  connection.send("END\n")
}

// A line of the reply to SHARDS.
pub fn format_shard(source: Source, summary: Summary) -> Text {
  "{source.label()} {summary.articles} {summary.total_length} {summary.digest}"
}

// A reply of several lines says how many follow its first, and then any other fields.
pub fn listing(lines: [Text], fields: Str = "") -> Text {
  claim result == "OK {lines.size}{fields}".bytes + lines.flat_map(line => "\n{line}".bytes)

  var reply = "OK {lines.size}{fields}"
  for line in lines { reply.add("\n{line}") }
  reply
}

pub fn format_answer(answer: Answer) -> Text {
  // The reply has the page's own bound and position, if any is left, and then just its matches.
  spec start = "OK {answer.page.matches.size} {answer.fingerprint}"
  spec match_lines = answer.page.matches.flat_map(it => "\n{it.article} {it.score}".bytes)
  claim if answer.page.rest is some(rest) {
    position = format_position(Position { after: rest.position, tag: answer.tag })
    result == "{start} {rest.bound} {position}".bytes + match_lines
  } else {
    result == "{start} - -".bytes + match_lines
  }

  bound_and_position = match answer.page.rest {
    some(rest) =>
      "{rest.bound} {format_position(Position { after: rest.position, tag: answer.tag })}"
    none => "- -"
  }

  lines = answer.page.matches.map(shown => "{shown.article} {shown.score}")
  prove lines.flat_map(line => "\n{line}".bytes) == match_lines
  listing(lines, " {answer.fingerprint} {bound_and_position}")
}

test parse {
  "PUT 7 two  words"          => :put(7, "two  words")
  "DELETE 7"                  => :delete(7)
  "DELETE 7 8"                => none
  "PUT 7"                     => none
  "PUT 0 text"                => none
  "PUT -7 text"               => none
  "PUT 9007199254740992 text" => none
  "EDITION e a:1"             => :edition("e", [Source { shard: "a", number: 1 }])
  "EDITION e a:1 b:1 a:2"     => none
  "EDITION e a"               => none
  "DROP a:b"                  => none
  "SEARCH e 1 - a  b"         => :search(Query { edition: "e", size: 1, position: none, text: "a b" })
  "SEARCH e 1 -"              => none
  "SEARCH e 0 - a"            => none
  "SEARCH e 1001 - a"         => none
  "SEARCH e 1 7:5 a"          => none
  "FIND e 1 - (a"             => :find(Query { edition: "e", size: 1, position: none, text: "(a" })
  "FIND e 1001 - a"           => none
  "COUNT e (a  b"             => :count("e", "(a b")
  "COUNT e "                  => none
  "put 7 text"                => none
  ""                          => none
  "SUMMARY 1 2 3"             => :summary(SummaryHeader { number: 1, articles: 2, total_length: 3 })
  "SUMMARY 1 10000000001 3"   => none
}

test "an edition has at most 256 shards" {
  labels = List.filled_by(257, at => "s{at}:1")
  expect parse("EDITION e {labels[..256].join(" ")}") is not none
  expect parse("EDITION e {labels.join(" ")}") is none
}
