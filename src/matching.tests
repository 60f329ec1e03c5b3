import ./parser
import ./words

fn is_match(query: Str, text: Str) -> Bool {
  expression = parser.parse(query, words.latest)
  Scanner(expression.patterns()).scan(text).satisfies(expression)
}

test is_match {
  `a`, ""                    => false
  `a`, "ab"                  => false
  `a*`, "a"                  => true
  `ab*`, "a b cab"           => false
  `a* OR μ*`, "μg"           => true
  `a-b`, "a c a b"           => true
  `a-b`, "b a c b a"         => false
  `a-a`, "b a"               => false
  `a-a-b`, "a a a b"         => true
  `"a* ab"`, "c ab"          => false
  `"a* ab*"`, "abc abd"      => true
  `a AND b`, "b c a"         => true
  `a AND b`, "b"             => false
  `a NOT b NOT c`, "a c"     => false
  `a NOT (b NOT c)`, "a b c" => true
  `a NOT a-b`, "b a"         => true
}

test "a scan gives every place of each pattern that the article has" {
  scanner = Scanner(parser.parse("p5 OR p5* OR p53* OR p534* OR z", words.latest).patterns())
  found = scanner.scan("p53 p p5 p53").places.map((it, places) => (it.word, it.is_prefix, places))
  expect found.sorted() == [("p5", false, [2]), ("p5", true, [0, 2, 3]), ("p53", true, [0, 3])]
}
