// Runs an expression against an edition. The index only proposes articles. Each is then read once
// and judged by its own words, so even the largest expression takes one pass over the articles.
import ./articles { ArticleId, Articles }
import ./edition_view { Totals, adds_up, overall_statistics, own_revision, text_in, totals }
import ./expression { Expression, Pattern }
import ./matching { Scan, Scanner }
import ./paging { Match, Page, PageSize, is_page, is_past, is_ranking }
import ./parser
import ./queries { Answer, Position, Query }
import ./refusal { Refusal }
import ./scoring { Scorer, WordStatistics, bm25, rarity_of }
import ./state { State }
import ./statistics { Edition, Name, Source, Statistics }
import ./summary { Summary, commonest_count, commonest_of, digest_of, finds_commonest, is_digest }

part proofs/pattern_scores, proofs/strategies

pub data Count { fingerprint: Text, matches: Size }

pub fn find(state: State, query: Query) -> Answer {
  // It's refused only if there's no such edition, the text isn't an expression, or the position has
  // another tag. The page has the best matches after the position, with their true scores.
  claim if state.statistics.edition(query.edition) is some(edition) {
    if parser.parse(query.text, edition.splitting) returns expression {
      tag = tag_for(edition, expression)
      if query.position is some(position) and position.tag != tag {
        fails :wrong_position
      } else {
        succeeds
          and result.fingerprint == edition.fingerprint
          and result.tag == tag
          and is_digest(tag)
          and (not can_score(state)
            or is_page(result.page, query.position?.after, query.size, article => {
              score_in(state, edition, expression, article)
            }))
      }
    } else {
      fails
    }
  } else {
    fails :no_edition
  }

  claim if succeeds
      and can_score(state)
      and state.statistics.edition(query.edition) is some(edition)
      and parser.parse(query.text, edition.splitting) returns expression {
    has_scores_in_range(state, edition, expression)
  }

  edition = state.statistics.edition(query.edition) else fail Refusal.no_edition
  expression = parser.parse(query.text, edition.splitting)
  tag = tag_for(edition, expression)
  if query.position is some(position) and position.tag != tag { fail Refusal.wrong_position }

  scores = score_matches(state, edition, expression)
  page = paging.page_of(scores, query.position?.after, query.size)
  Answer { fingerprint: edition.fingerprint, tag, page }
}

pub fn count(state: State, name: Name, text: Str) -> Count {
  // It's refused only if there's no such edition, or the text isn't an expression.
  claim if state.statistics.edition(name) is some(edition) {
    if parser.parse(text, edition.splitting) returns expression {
      succeeds
        and result.fingerprint == edition.fingerprint
        and (not can_match(state) or is_count(result.matches, state, edition, expression))
    } else {
      fails
    }
  } else {
    fails :no_edition
  }

  edition = state.statistics.edition(name) else fail Refusal.no_edition
  expression = parser.parse(text, edition.splitting)
  matches = count_matches(state, edition, expression)
  Count { fingerprint: edition.fingerprint, matches }
}

// SEARCH's tags have only words after the fingerprint, and no word is in capitals.
fn tag_for(edition: Edition, expression: Expression) -> Text {
  digest_of("{edition.fingerprint} FIND {expression.canonical_text()}")
}

// ## Matches

fn count_matches(state: State, edition: Edition, expression: Expression) -> Size {
  claim if can_match(state) { is_count(result, state, edition, expression) }

  revision = state.revision_in(edition)
  scanner = Scanner(expression.patterns())
  var matches = List<ArticleId>()
  proposed = candidates(state, edition, expression)
  for article in proposed {
    invariant matches.all_distinct(it => it)
    invariant every it in matches { not _rest.has(it) }
    invariant if can_match(state) {
      every it: ArticleId {
        matches.has(it) == (is_match(state, edition, expression, it) and not _rest.has(it))
      }
    }

    text = state.articles.text_at(article, revision) else continue
    if scanner.scan(text).satisfies(expression) { matches.push(article) }
  }

  matches.size
}

fn candidates(state: State, edition: Edition, expression: Expression) -> Set<ArticleId> {
  claim if can_match(state) {
    every article: ArticleId {
      if is_match(state, edition, expression, article) { result.has(article) }
    }
  }

  state.articles.candidates(leads(state.articles, expression), state.revision_in(edition))
}

// Every match has a word for one of these patterns. Where there's a choice, they're the ones with
// the fewest entries in the index.
fn leads(articles: Articles, expression: Expression) -> Set<Pattern> {
  claim are_leads(result, expression)

  match expression {
    :term(term) => {
      rarest =
        term.min_by(pattern => articles.entry_count(pattern)) else panic("a term isn't empty")
      Set.of([rarest])
    }
    :group(:all_of, operands) => {
      choices = operands.map(operand => leads(articles, operand))
      prove every at in 0..operands.size { are_leads(choices[at], operands[at]) }
      choices.min_by(choice => choice.keys().sum(pattern => articles.entry_count(pattern)))
        else panic("a group isn't empty")
    }
    :group(:any_of, operands) => {
      var patterns = Set<Pattern>()
      for at, operand in operands {
        invariant every earlier in operands[..at] { are_leads(patterns, earlier) }

        patterns.add_all(leads(articles, operand))
      }

      patterns
    }
    :group(:first_only, operands) => leads(articles, operands[0])
  }
}

// ## Scores

fn score_matches(state: State, edition: Edition, expression: Expression) -> Map<ArticleId, Size> {
  spec is_sound = can_score(state) and state.statistics.backs(edition)
  claim if is_sound {
    every article: ArticleId {
      result.get(article) == score_in(state, edition, expression, article)
    }
  }

  revision = state.revision_in(edition)
  scanner = Scanner(expression.patterns())
  scorers = scorers_for(state, edition, expression.scored_patterns())
  var scores = Map<ArticleId, Size>()
  proposed = candidates(state, edition, expression)
  for article in proposed {
    invariant if is_sound {
      every it: ArticleId {
        scores.get(it)
          == if _rest.has(it) { none } else { score_in(state, edition, expression, it) }
      }
    }

    text = state.articles.text_at(article, revision) else continue
    scan = scanner.scan(text)
    prove if is_sound {
      sum_of_gains(scorers, scan)
        == sum_of_scores(state.statistics, edition.sources, expression, scan.words)
    } by {
      gains_add_up(state.statistics, edition.sources, expression, scorers, scan)
    }

    if scan.satisfies(expression) { scores[article] = total_score(scorers, scan) }
  }

  scores
}

fn scorers_for(state: State, edition: Edition, patterns: Set<Pattern>) -> Map<Pattern, Scorer> {
  spec is_sound = state.statistics.backs(edition) and finds_commonest()
  claim every pattern: Pattern { result.has(pattern) == patterns.has(pattern) }
  claim if is_sound { are_scorers(result, state.statistics, edition.sources) }

  summaries = edition.sources.map(source => state.statistics.summary(source))
  var scorers = Map<Pattern, Scorer>()
  prove if is_sound {
    summaries.map(summary => summary.listing.bytes)
      == listings_of(state.statistics, edition.sources)
  }

  for pattern in patterns {
    invariant if is_sound { are_scorers(scorers, state.statistics, edition.sources) }

    proof adds_up(state.statistics, edition.sources, summaries, pattern.word)
    scorers[pattern] = Scorer(pattern_statistics(summaries, pattern))
  }

  scorers
}

// A prefix is only as rare as its commonest word, so that a misspelling can't jump to the top.
fn pattern_statistics(summaries: [Frozen<Summary>], pattern: Pattern) -> WordStatistics {
  of_word = overall_statistics(summaries, pattern.word)
  if not pattern.is_prefix { return of_word }
  WordStatistics { ..of_word, articles_with_word: commonest_count(summaries, pattern.word) }
}

// A pattern adds to the score whether or not its own term matched.
fn total_score(scorers: Map<Pattern, Scorer>, scan: Scan) -> Size {
  claim result == sum_of_gains(scorers, scan)

  var total: Size = 0
  for pattern, places in scan.places {
    if scorers.get(pattern) is some(scorer) { total += scorer.score(places.size, scan.words.size) }
  }

  total
}

// ## What the claims mean

spec fn are_leads(patterns: Set<Pattern>, expression: Expression) -> Bool {
  every text: Text {
    words = text.bytes.word_list()
    if expression.holds_for(words) {
      any pattern in patterns { pattern.is_among(words) }
    }
  }
}

spec fn is_match(
  state: State,
  edition: Edition,
  expression: Expression,
  article: ArticleId,
) -> Bool {
  text_in(state, edition, article) is some(text) and expression.holds_for(text.bytes.word_list())
}

spec fn are_matches(
  listed: [ArticleId],
  state: State,
  edition: Edition,
  expression: Expression,
) -> Bool {
  listed.all_distinct(article => article) and every article: ArticleId {
    listed.has(article) == is_match(state, edition, expression, article)
  }
}

spec fn is_count(number: Int, state: State, edition: Edition, expression: Expression) -> Bool {
  any listed: List<ArticleId> {
    are_matches(listed, state, edition, expression) and listed.size == number
  }
}

spec fn listings_of(statistics: Statistics, sources: [Source]) -> [[u8]] {
  sources.map(source => statistics.held(source)?.listing.bytes else [])
}

spec fn pattern_totals(statistics: Statistics, sources: [Source], pattern: Pattern) -> Totals {
  opaque

  of_word = totals(statistics, sources, pattern.word)
  if not pattern.is_prefix { return of_word }
  Totals { ..of_word, with_word: commonest_of(listings_of(statistics, sources), pattern.word) }
}

spec fn pattern_score(overall: Totals, words: [[u8]], pattern: Pattern) -> Int {
  times = words.count(word => pattern.fits(word))
  rarity = rarity_of(overall.articles, overall.with_word)
  if times == 0 {
    0
  } else {
    bm25(rarity, overall.articles, overall.total_length, times, words.size)
  }
}

spec fn without_repeats(patterns: [Pattern]) -> [Pattern] {
  claim every pattern: Pattern { result.has(pattern) == patterns.has(pattern) }
  claim result.all_distinct(pattern => pattern)

  last = patterns.last() else return []
  earlier = without_repeats(patterns[..patterns.size - 1])
  if earlier.has(last) { earlier } else { earlier + [last] }
}

spec fn sum_of_scores(
  statistics: Statistics,
  sources: [Source],
  expression: Expression,
  words: [[u8]],
) -> Int {
  opaque

  without_repeats(expression.wanted())
    .sum(pattern => pattern_score(pattern_totals(statistics, sources, pattern), words, pattern))
}

// It's none unless the article is a match.
spec fn score_in(
  state: State,
  edition: Edition,
  expression: Expression,
  article: ArticleId,
) -> Int? {
  words = (try text_in(state, edition, article)).bytes.word_list()
  if not expression.holds_for(words) { return none }
  sum_of_scores(state.statistics, edition.sources, expression, words)
}

// No match is left off the pages because a Match can't hold its score.
spec fn has_scores_in_range(state: State, edition: Edition, expression: Expression) -> Bool {
  every article: ArticleId {
    if score_in(state, edition, expression, article) is some(score) { 0 <= score <= 1 << 56 }
  }
}

// Every change is proved to keep the first of these. The second is only tested.
spec fn can_match(state: State) -> Bool {
  state.is_valid() and state.articles.misses_no_candidate()
}

spec fn can_score(state: State) -> Bool { can_match(state) and finds_commonest() }
