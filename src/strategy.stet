// Runs an expression against an edition. The index only proposes articles. Each is then read once
// and judged by its own words, so even the largest expression takes one pass over the articles.
import ./articles { ArticleId, Articles, Revision }
import ./expression { Expression, Pattern }
import ./matching { Scanner }
import ./parser
import ./refusal { Refusal }
import ./state { State }
import ./statistics { Name }

pub data Count { fingerprint: Text, matches: Size }

pub fn count(state: State, name: Name, text: Str) -> Count {
  edition = state.statistics.edition(name) else fail Refusal.no_edition
  expression = parser.parse(text, edition.splitting)
  matches = count_matches(state.articles, state.revision_in(edition), expression)
  Count { fingerprint: edition.fingerprint, matches }
}

fn count_matches(articles: Articles, revision: Revision, expression: Expression) -> Size {
  scanner = Scanner(expression.patterns())
  articles.candidates(leads(articles, expression), revision).count(article => {
    articles.text_at(article, revision) is some(text) and scanner.scan(text).satisfies(expression)
  })
}

// Every match has a word for one of these patterns. Where there's a choice, they're the ones with
// the fewest entries in the index.
fn leads(articles: Articles, expression: Expression) -> Set<Pattern> {
  match expression {
    :term(term) => {
      rarest =
        term.min_by(pattern => articles.entry_count(pattern)) else panic("a term isn't empty")
      Set.of([rarest])
    }
    :group(:all_of, operands) => {
      choices = operands.map(operand => leads(articles, operand))
      choices.min_by(choice => choice.keys().sum(pattern => articles.entry_count(pattern)))
        else panic("a group isn't empty")
    }
    :group(:any_of, operands) => {
      var patterns = Set<Pattern>()
      for operand in operands { patterns.add_all(leads(articles, operand)) }
      patterns
    }
    :group(:first_only, operands) => leads(articles, operands[0])
  }
}
