fn parsed(text: Str, splitting: Splitting = words.latest) -> Text {
  parse(text, splitting).canonical_text()
}

test parsed {
  `IL-6`                         => `("il 6")`
  `“IL 6”`                       => `("il 6")`
  `”IL - (6)"`                   => `("il 6")`
  `"randomi* controlled Trial*"` => `("randomi* controlled trial*")`
  `Senior-Løk* OR IL-* OR 2½*`   => `("senior lok*" OR "il*" OR "2 1 2*")`
  `a NOT "NOT" NOT not NOT NOT*` => `("a" NOT "not" NOT "not" NOT "not*")`
  `(a OR"b")NOT(c AND AND/OR)`   => `(("a" OR "b") NOT ("c" AND "and or"))`
  `((a)) OR b`                   => `((("a")) OR "b")`
}

test "any of Unicode's white space separates terms, operators and parts" {
  space = each("\t", "\u{b}", "\u{85}", "\u{a0}", "\u{2009}", "\u{2028}", "\u{3000}")
  expect parsed(` a OR "b* c" `.replace(" ", space)) == `("a" OR "b* c")`
  expect parsed("a{space}b") fails :bad_query
}

test "a term is split in its edition's way" {
  text = "Løk* OR 10⁶ OR 2½* OR NF-κ*"
  expect parsed(text, :v1) == `("løk*" OR "106" OR "21 2*" OR "nf κ*")`
  expect parsed(text, :v2) == `("lok*" OR "10 6" OR "2 1 2*" OR "nf κ*")`
  expect parsed(text, :v3) == `("lok*" OR "10 6" OR "2 1 2*" OR "nf kappa*")`
}

test "anything else is refused" {
  bad_operators = [
    "a b",
    "a and b",
    `a"b"`,
    "a(b)",
    "(a)(b)",
    "a OR b AND c",
    "NOT a",
    "a OR",
    "OR",
  ]
  bad_pairs = ["", "(a", "a)", "(a))", "()", `"a b`, `a"`, `"a" OR "`]
  bad_terms = [
    `""`,
    "a OR ?",
    "a OR ,",
    "*",
    "*a",
    "a*b",
    "a**",
    "a*,",
    "a*-b",
    `"a b"*`,
    `"a *"`,
    `"a -*"`,
  ]
  splitting = each(Splitting.all)
  for text in bad_operators[..] + bad_pairs + bad_terms {
    expect parsed(text, splitting) fails :bad_query
  }
}

test "there may be 1,000 terms in all, and parentheses 32 deep" {
  expect parsed("{"(a OR b) AND ".repeat(499)}c-d AND e") succeeds
  expect parsed("{"(a OR b) AND ".repeat(500)}c") fails :bad_query
  expect parsed("{"(".repeat(32)}a{")".repeat(32)}") succeeds
  depth = each(33, 30_000)
  expect parsed("{"(".repeat(depth)}a{")".repeat(depth)}") fails :bad_query
}

const pieces: List<Text> = ["a", "É-b*", `"c d"`, " OR ", " AND ", " NOT ", "(", ")", "“", "*", " "]

// So no two expressions have the same canonical text, which a position's tag relies on.
test "an expression's canonical text reads back as that expression" {
  set_time_limit(120s)
  splitting = each(Splitting.all)
  for number in 0..pieces.size.pow(5) {
    text = List.filled_by(5, at => pieces[number / pieces.size.pow(at) % pieces.size]).join("")
    expression = parse(text, splitting) catch _ { continue }
    expect parse(expression.canonical_text(), splitting) == :group(:any_of, [expression])
  }
}

// Each place in a term, and the signs that some database gives a meaning there, outside quotes.
const meaningful_signs: List<(Text, Text)> = [("_ab", "[]:-"), ("a_b", "[]:"), ("ab_", "[]:./")]

test "a sign is refused wherever another database gives it a meaning, and otherwise ends a word" {
  splitting = each(Splitting.all)
  for sign in `!#$%&'+,-./:;<=>?@[\]^_{|}~＊−–’`.chars {
    for (shape, signs) in meaningful_signs {
      for context in ["_", "(_)", "x* NOT _", `(_ OR "y")AND z`] {
        term = shape.replace("_", "{sign}")
        plain = parse(context.replace("_", "\"{shape.replace("_", " ")}\""), splitting)
        is_never_allowed = "?$#＊".contains("{sign}")
        for (written, is_refused) in [
          (copy term, is_never_allowed or signs.contains("{sign}")),
          ("\"{term}\"", is_never_allowed),
        ] {
          text = context.replace("_", written)
          if is_refused {
            expect parse(text, splitting) fails :bad_query
          } else {
            expect parse(text, splitting) == plain
          }
        }
      }
    }
  }
}

// It's none if the text is refused.
fn reading(text: Str, splitting: Splitting) -> Expression? {
  some(parse(text, splitting)) catch _ { none }
}

test "an invisible character changes nothing, but is punctuation in the earliest editions" {
  invisible = each("\u{200c}", "\u{200d}", "\u{2060}", "\u{feff}")
  for number in 0..pieces.size.pow(3) {
    parts = List.filled_by(3, at => pieces[number / pieces.size.pow(at) % pieces.size])
    for text in [parts.join(""), "-{parts.join("")}", "{parts.join("")}."] {
      for at in 0..=text.size {
        before = text.slice(0, at) else continue
        marked = "{before}{invisible}{text[at..]}"
        for splitting in Splitting.all {
          meant = if splitting is :v1 { "{before},{text[at..]}" } else { copy text }
          expect reading(marked, splitting) == reading(meant, splitting)
        }
      }
    }
  }
}
