// Runs an expression against an edition. The index only proposes articles. Each is then read once
// and judged by its own words, so even the largest expression takes one pass over the articles.
import ./articles { ArticleId, Articles, Revision }
import ./expression { Expression, Pattern }
import ./matching { Scan, Scanner }
import ./paging
import ./parser
import ./refusal { Refusal }
import ./scoring { Scorer, WordStatistics }
import ./search { Answer, Query }
import ./state { State }
import ./statistics { Edition, Name }
import ./summary { Summary, commonest_count, digest_of }

pub data Count { fingerprint: Text, matches: Size }

pub fn find(state: State, query: Query) -> Answer {
  edition = state.statistics.edition(query.edition) else fail Refusal.no_edition
  expression = parser.parse(query.text, edition.splitting)
  tag = tag_for(edition, expression)
  if query.position is some(position) and position.tag != tag { fail Refusal.wrong_position }

  scores = score_matches(state, edition, expression)
  page = paging.page_of(scores, query.position?.after, query.size)
  Answer { fingerprint: edition.fingerprint, tag, page }
}

pub fn count(state: State, name: Name, text: Str) -> Count {
  edition = state.statistics.edition(name) else fail Refusal.no_edition
  expression = parser.parse(text, edition.splitting)
  matches = count_matches(state.articles, state.revision_in(edition), expression)
  Count { fingerprint: edition.fingerprint, matches }
}

// SEARCH's tags have only words after the fingerprint, and no word is in capitals.
fn tag_for(edition: Edition, expression: Expression) -> Text {
  digest_of("{edition.fingerprint} FIND {expression.canonical_text()}")
}

// ## Matches

fn count_matches(articles: Articles, revision: Revision, expression: Expression) -> Size {
  scanner = Scanner(expression.patterns())
  articles.candidates(leads(articles, expression), revision).count(article => {
    articles.text_at(article, revision) is some(text) and scanner.scan(text).satisfies(expression)
  })
}

// Every match has a word for one of these patterns. Where there's a choice, they're the ones with
// the fewest entries in the index.
fn leads(articles: Articles, expression: Expression) -> Set<Pattern> {
  match expression {
    :term(term) => {
      rarest =
        term.min_by(pattern => articles.entry_count(pattern)) else panic("a term isn't empty")
      Set.of([rarest])
    }
    :group(:all_of, operands) => {
      choices = operands.map(operand => leads(articles, operand))
      choices.min_by(choice => choice.keys().sum(pattern => articles.entry_count(pattern)))
        else panic("a group isn't empty")
    }
    :group(:any_of, operands) => {
      var patterns = Set<Pattern>()
      for operand in operands { patterns.add_all(leads(articles, operand)) }
      patterns
    }
    :group(:first_only, operands) => leads(articles, operands[0])
  }
}

// ## Scores

fn score_matches(state: State, edition: Edition, expression: Expression) -> Map<ArticleId, Size> {
  revision = state.revision_in(edition)
  scanner = Scanner(expression.patterns())
  scorers = scorers_for(state, edition, expression.scored_patterns())
  var scores = Map<ArticleId, Size>()
  for article in state.articles.candidates(leads(state.articles, expression), revision) {
    text = state.articles.text_at(article, revision) else continue
    scan = scanner.scan(text)
    if scan.satisfies(expression) { scores[article] = total_score(scorers, scan) }
  }

  scores
}

fn scorers_for(state: State, edition: Edition, patterns: Set<Pattern>) -> Map<Pattern, Scorer> {
  summaries = edition.sources.map(source => state.statistics.summary(source))
  var scorers = Map<Pattern, Scorer>()
  for pattern in patterns {
    scorers[pattern] = Scorer(pattern_statistics(summaries, pattern))
  }

  scorers
}

// A prefix is only as rare as its commonest word, so that a misspelling can't jump to the top.
fn pattern_statistics(summaries: [Frozen<Summary>], pattern: Pattern) -> WordStatistics {
  of_word = search.overall_statistics(summaries, pattern.word)
  if not pattern.is_prefix { return of_word }
  WordStatistics { ..of_word, articles_with_word: commonest_count(summaries, pattern.word) }
}

// A pattern adds to the score whether or not its own term matched.
fn total_score(scorers: Map<Pattern, Scorer>, scan: Scan) -> Size {
  var total: Size = 0
  for pattern, places in scan.places {
    if scorers.get(pattern) is some(scorer) { total += scorer.score(places.size, scan.words.size) }
  }

  total
}
