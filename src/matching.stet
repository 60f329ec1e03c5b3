// Decides whether one article satisfies an expression, from its words alone. The index doesn't say
// where a word is, which would take more memory, so a phrase can only be found in the text.
import ./expression { Expression, Pattern, Term }

// Looks for many patterns in one pass over an article.
pub type Scanner { words: Set<Text>, prefixes: Set<Text>, prefix_sizes: Set<Size> }

// `places` says which of the words each pattern stands for. It leaves out those that weren't found.
pub data Scan { words: List<Str>, places: Map<Pattern, List<Size>> }

pub fn Scanner.new(patterns: Set<Pattern>) -> Scanner {
  var words = Set<Text>(), prefixes = Set<Text>(), prefix_sizes = Set<Size>()
  for pattern in patterns {
    if pattern.is_prefix {
      prefixes.add(pattern.word)
      prefix_sizes.add(pattern.word.size)
    } else {
      words.add(pattern.word)
    }
  }

  Scanner { words, prefixes, prefix_sizes }
}

// `text` is an article's words, with a space between them.
pub fn Scanner.scan(self, text: Str) -> Scan {
  words = text.words().list()
  var places = Map<Pattern, List<Size>>()
  for at, word in words {
    for pattern in @patterns_for(word) { places.get_or_insert(pattern, []).push(at) }
  }

  Scan { words, places }
}

fn Scanner.patterns_for(self, word: Str) -> List<Pattern> {
  var patterns = List<Pattern>()
  if @words.has(word) { patterns.push(Pattern { word, is_prefix: false }) }
  for size in @prefix_sizes {
    if word.slice(0, size) is some(start) and @prefixes.has(start) {
      patterns.push(Pattern { word: start, is_prefix: true })
    }
  }

  patterns
}

// The scan has to be for all of the expression's patterns.
pub fn Scan.satisfies(self, expression: Expression) -> Bool {
  match expression {
    :term(term) => @has_term(term)
    :group(:all_of, operands) => operands.all(operand => @satisfies(operand))
    :group(:any_of, operands) => operands.any(operand => @satisfies(operand))
    :group(:first_only, operands) =>
      @satisfies(operands[0]) and not operands[1..].any(operand => @satisfies(operand))
  }
}

// It's tried only around the places of its rarest pattern.
fn Scan.has_term(self, term: Term) -> Bool {
  if term.size > @words.size or not term.all(pattern => @places.has(pattern)) { return false }
  rarest = term.find_min_by(pattern => @places[pattern].size) else panic("a term isn't empty")
  @places[term[rarest]].any(at => @has_term_at(term, at - rarest))
}

fn Scan.has_term_at(self, term: Term, start: Int) -> Bool {
  if start < 0 or start > @words.size - term.size { return false }
  for offset, pattern in term {
    if not pattern.stands_for(@words[start + offset]) { return false }
  }

  true
}
