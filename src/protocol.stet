// Parses a line into a request.
import ./articles { ArticleId }

pub type Request = put(ArticleId, text: Text) | delete(ArticleId)

pub fn parse(line: [u8]) -> Request? {
  (command, rest) = (try line.utf8()).cut(' ')
  match command {
    "PUT" => {
      (article, text) = (try rest).cut(' ')
      :put(try parse_article(article), try text)
    }
    "DELETE" => :delete(try parse_article(try rest))
    else => none
  }
}

fn parse_article(text: Str) -> ArticleId? { ArticleId.of(try text.parse_digits(10)) }

test parse {
  "PUT 7 two  words"          => :put(7, "two  words")
  "DELETE 7"                  => :delete(7)
  "DELETE 7 8"                => none
  "PUT 7"                     => none
  "PUT 0 text"                => none
  "PUT -7 text"               => none
  "PUT 9007199254740992 text" => none
  "put 7 text"                => none
  ""                          => none
}
