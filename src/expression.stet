// A reviewer's search strategy, as FIND and COUNT take it.

// A prefix stands for every word that begins with it, itself included.
pub data Pattern { word: Text, is_prefix: Bool }

pub fn Pattern.stands_for(self, word: Str) -> Bool {
  claim result == @fits(word)

  if @is_prefix { word.starts_with(@word) } else { word == @word }
}

// Its patterns stand for words that are next to each other, in this order.
pub type Term = List<Pattern> where it.size > 0

pub table Operator | keyword: Str {
  all_of           | "AND"
  any_of           | "OR"
  first_only       | "NOT"
}

// A group is the whole text, or what a pair of parentheses holds. It has at least one operand.
pub type Expression = term(Term) | group(Operator, operands: List<Expression>)

pub fn Expression.patterns(self) -> Set<Pattern> {
  claim every pattern: Pattern { result.has(pattern) == @mentions(pattern) }

  match self {
    :term(term) => Set.of(term)
    :group(_, operands) => {
      var patterns = Set<Pattern>()
      for operand in operands { patterns.add_all(operand.patterns()) }
      patterns
    }
  }
}

// Those of the terms that aren't within the right side of any NOT.
pub fn Expression.scored_patterns(self) -> Set<Pattern> {
  claim every pattern: Pattern { result.has(pattern) == @wanted().has(pattern) }

  match self {
    :term(term) => Set.of(term)
    :group(:first_only, operands) => operands[0].scored_patterns()
    :group(:all_of | :any_of, operands) => {
      var patterns = Set<Pattern>()
      for at, operand in operands {
        invariant every pattern: Pattern {
          patterns.has(pattern) == operands[..at].flat_map(it => it.wanted()).has(pattern)
        }

        patterns.add_all(operand.scored_patterns())
      }

      patterns
    }
  }
}

// Two expressions have the same text just when they differ only in spacing, quoting and spelling.
pub fn Expression.canonical_text(self) -> Text {
  match self {
    :term(term) => "\"{term.map(pattern => pattern.canonical_text()).join(" ")}\""
    :group(operator, operands) =>
      "({operands.map(operand => operand.canonical_text()).join(" {operator.keyword} ")})"
  }
}

fn Pattern.canonical_text(self) -> Text {
  if @is_prefix { "{@word}*" } else { @word }
}

// ## What an expression means

pub spec fn Pattern.fits(self, word: [u8]) -> Bool {
  word == @word.bytes or (@is_prefix and @word.bytes.is_prefix_of(word))
}

pub spec fn Pattern.is_among(self, words: [[u8]]) -> Bool {
  any word in words { @fits(word) }
}

pub spec fn is_term_at(term: [Pattern], words: [[u8]], start: Int) -> Bool {
  0 <= start <= words.size - term.size
    and every offset in 0..term.size { term[offset].fits(words[start + offset]) }
}

// Whether an article with these words is a match.
pub spec fn Expression.holds_for(self, words: [[u8]]) -> Bool {
  match self {
    :term(term) => any start in 0..words.size { is_term_at(term, words, start) }
    :group(:all_of, operands) => every operand in operands { operand.holds_for(words) }
    :group(:any_of, operands) => any operand in operands { operand.holds_for(words) }
    :group(:first_only, operands) => operands.size > 0
      and operands[0].holds_for(words)
      and every at in 1..operands.size { not operands[at].holds_for(words) }
  }
}

pub spec fn Expression.mentions(self, pattern: Pattern) -> Bool {
  match self {
    :term(term) => term.has(pattern)
    :group(_, operands) => any operand in operands { operand.mentions(pattern) }
  }
}

// The patterns that count toward a score, as often as they're written.
pub spec fn Expression.wanted(self) -> [Pattern] {
  claim every pattern in result { @mentions(pattern) }

  match self {
    :term(term) => term
    :group(:all_of | :any_of, operands) => operands.flat_map(operand => operand.wanted())
    :group(:first_only, operands) => if operands.size > 0 { operands[0].wanted() } else { [] }
  }
}
