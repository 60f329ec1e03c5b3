// Reads an expression from its text. README.md gives the syntax.
import unicode
import ./expression { Expression, Operator, Pattern, Term }
import ./refusal { Refusal }
import ./words { Splitting }

const max_terms = 1000
const max_nesting = 32

type Token = term(Term) | operator(Operator) | open | close | end

type Parser { rest: Str, splitting: Splitting, terms: Size = 0 }

pub fn parse(text: Str, splitting: Splitting) -> Expression {
  if text.chars.any(is_foreign_sign) { fail Refusal.bad_query }
  visible = words.without_invisible(text, splitting)
  var parser = Parser { rest: visible, splitting }
  parser.read_group(0)
}

// `nesting` is the number of parentheses that are open.
fn Parser.read_group(edit self, nesting: Size) -> Expression {
  decreases max_nesting - nesting

  closing: Token = if nesting == 0 { :end } else { :close }
  var operands = List<Expression>(), operator: Operator? = none
  loop {
    operands.push(match @read_token() {
      :term(term) => :term(term)
      :open if nesting < max_nesting => @read_group(nesting + 1)
      else => fail Refusal.bad_query
    })

    token = @read_token()

    // Every operator means the same with just one operand.
    if token == closing { return :group(operator else :any_of, operands) }
    :operator(next) = token else fail Refusal.bad_query
    if operator is some(earlier) and earlier != next { fail Refusal.bad_query }
    operator = next
  }
}

fn Parser.read_token(edit self) -> Token {
  _ = @read_while(c => c.is_space())
  run = @read_while(c => not (c.is_space() or is_quote(c) or c is '(' | ')'))
  if Operator.all.first_where(it => it.keyword == run) is some(operator) {
    return :operator(operator)
  }

  if is_foreign_term(run) { fail Refusal.bad_query }
  if not run.is_empty() { return @add_term(run) }
  delimiter = @read_char() else return :end
  if delimiter == '(' { return :open }
  if delimiter == ')' { return :close }

  quoted = @read_while(c => not is_quote(c))
  if @read_char() is none { fail Refusal.bad_query }
  @add_term(quoted)
}

// Other databases have these for wildcards and line numbers. Dropping one would give a wrong count.
fn is_foreign_sign(c: Char) -> Bool { c is '?' | '$' | '#' | '＊' }

// Whether an unquoted term looks like a field (`mice[tiab]`, `mice:ti`, `mice.ti.`), an exclusion
// (`-mice`) or a subject heading (`Mice/`).
fn is_foreign_term(run: Str) -> Bool {
  run.chars.any(c => c is '[' | ']' | ':')
    or run.starts_with("-")
    or run.ends_with(".")
    or run.ends_with("/")
}

fn is_quote(c: Char) -> Bool { c is '"' | '“' | '”' }

fn Parser.read_while(edit self, is_wanted: fn(Char) -> Bool) -> Text {
  (run, rest) = unicode.split_prefix_where(@rest, is_wanted)
  @rest = rest
  run
}

fn Parser.read_char(edit self) -> Char? {
  (c, size) = try @rest.bytes.decode_char(0)
  @rest = @rest[size..]
  c
}

fn Parser.add_term(edit self, text: Str) -> Token {
  if @terms >= max_terms { fail Refusal.bad_query }
  @terms += 1
  patterns = unicode.words(text).flat_map(part => patterns_of(part, @splitting))
  :term(Term.of(patterns) else fail Refusal.bad_query)
}

fn patterns_of(part: Str, splitting: Splitting) -> List<Pattern> {
  (text, after_star) = part.cut('*')
  var patterns = words.words_of(text, splitting).map(word => Pattern { word, is_prefix: false })
  if after_star is some(extra) {
    if not extra.is_empty() or patterns.is_empty() { fail Refusal.bad_query }
    patterns[patterns.size - 1].is_prefix = true
  }

  patterns
}
