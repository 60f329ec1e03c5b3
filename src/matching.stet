// Decides whether one article satisfies an expression, from its words alone. The index doesn't say
// where a word is, which would take more memory, so a phrase can only be found in the text.
import ./expression { Expression, Pattern, Term, is_term_at }

// Looks for many patterns in one pass over an article.
pub type Scanner { words: Set<Text>, prefixes: Set<Text>, prefix_sizes: Set<Size> }
  claim every prefix in @prefixes { @prefix_sizes.has(prefix.size) }

// `places` says which of the words each pattern stands for. It leaves out those that weren't found.
pub data Scan { words: List<Str>, places: Map<Pattern, List<Size>> }

pub fn Scanner.new(patterns: Set<Pattern>) -> Scanner {
  claim every pattern: Pattern { result.looks_for(pattern) == patterns.has(pattern) }

  var words = Set<Text>(), prefixes = Set<Text>(), prefix_sizes = Set<Size>()
  for pattern in patterns {
    if pattern.is_prefix {
      prefixes.add(pattern.word)
      prefix_sizes.add(pattern.word.size)
    } else {
      words.add(pattern.word)
    }
  }

  Scanner { words, prefixes, prefix_sizes }
}

// `text` is an article's words, with a space between them.
pub fn Scanner.scan(self, text: Str) -> Scan {
  claim result.words == text.bytes.word_list()
  claim every pattern: Pattern {
    if @looks_for(pattern) { result.covers(pattern) }
  }

  words = text.words().list()
  var places = Map<Pattern, List<Size>>()
  for at, word in words {
    invariant every pattern: Pattern {
      if @looks_for(pattern) {
        (places.get(pattern) else []) == places_of(pattern, words[..at])
      }
    }

    add_place(edit places, @patterns_for(word), at)
  }

  Scan { words, places }
}

fn add_place(edit places: Map<Pattern, List<Size>>, patterns: [Pattern], at: Size) {
  spec is_distinct = patterns.all_distinct(pattern => pattern)
  claim if is_distinct { has_added(old places, places, patterns, at) }

  for done, pattern in patterns {
    invariant if is_distinct { has_added(old places, places, patterns[..done], at) }

    places.get_or_insert(pattern, []).push(at)
  }
}

fn Scanner.patterns_for(self, word: Str) -> List<Pattern> {
  claim result.all_distinct(pattern => pattern)
  claim every pattern: Pattern {
    result.has(pattern) == (@looks_for(pattern) and pattern.fits(word))
  }

  var patterns = List<Pattern>()
  if @words.has(word) { patterns.push(Pattern { word, is_prefix: false }) }
  for size in @prefix_sizes {
    invariant patterns.all_distinct(pattern => pattern)
    invariant every pattern: Pattern {
      is_done = not pattern.is_prefix or not _rest.has(pattern.word.size)
      patterns.has(pattern) == (is_done and @looks_for(pattern) and pattern.fits(word))
    }

    if word.slice(0, size) is some(start) and @prefixes.has(start) {
      patterns.push(Pattern { word: start, is_prefix: true })
    }
  }

  patterns
}

// The scan has to be for all of the expression's patterns.
pub fn Scan.satisfies(self, expression: Expression) -> Bool {
  claim if every pattern: Pattern {
    if expression.mentions(pattern) { @covers(pattern) }
  } {
    result == expression.holds_for(@words)
  }

  match expression {
    :term(term) => @has_term(term)
    :group(:all_of, operands) => operands.all(operand => @satisfies(operand))
    :group(:any_of, operands) => operands.any(operand => @satisfies(operand))
    :group(:first_only, operands) =>
      @satisfies(operands[0]) and not operands[1..].any(operand => @satisfies(operand))
  }
}

// It's tried only around the places of its rarest pattern.
fn Scan.has_term(self, term: Term) -> Bool {
  claim if every pattern in term { @covers(pattern) } {
    result == any start in 0..@words.size { is_term_at(term, @words, start) }
  }

  if term.size > @words.size or not term.all(pattern => @places.has(pattern)) { return false }
  rarest = term.find_min_by(pattern => @places[pattern].size) else panic("a term isn't empty")
  @places[term[rarest]].any(at => @has_term_at(term, at - rarest))
}

fn Scan.has_term_at(self, term: Term, start: Int) -> Bool {
  claim result == is_term_at(term, @words, start)

  if start < 0 or start > @words.size - term.size { return false }
  for offset, pattern in term {
    if not pattern.stands_for(@words[start + offset]) { return false }
  }

  true
}

// ## What the claims mean

pub spec fn Scanner.looks_for(self, pattern: Pattern) -> Bool {
  if pattern.is_prefix { @prefixes.has(pattern.word) } else { @words.has(pattern.word) }
}

spec fn places_of(pattern: Pattern, words: [[u8]]) -> [Int] {
  claim result.size == words.count(word => pattern.fits(word))
  claim every at in result { 0 <= at < words.size }
  claim every at in 0..words.size { result.has(at) == pattern.fits(words[at]) }

  last = words.last() else return []
  earlier = places_of(pattern, words[..words.size - 1])
  if pattern.fits(last) { earlier + [words.size - 1] } else { earlier }
}

// The scan has just the pattern's true places.
pub spec fn Scan.covers(self, pattern: Pattern) -> Bool {
  (@places.get(pattern) else []) == places_of(pattern, @words)
}

spec fn has_added(
  before: Map<Pattern, List<Size>>,
  after: Map<Pattern, List<Size>>,
  patterns: [Pattern],
  at: Size,
) -> Bool {
  every pattern: Pattern {
    earlier = before.get(pattern) else []
    (after.get(pattern) else []) == if patterns.has(pattern) { earlier + [at] } else { earlier }
  }
}
