// The rules about FIND and COUNT that compare two shards, two moments or two requests.
part of strategy

import ../search

// If two shards reply with the same fingerprint, then they read an expression in the same way, and
// an article with the same words matches it and scores the same on both.
pub proof fn same_match_on_any_shard(
  here: State,
  ours: Edition,
  there: State,
  theirs: Edition,
  expression: Expression,
  article: ArticleId,
) {
  require here.statistics.backs(ours), there.statistics.backs(theirs)
  require ours.fingerprint == theirs.fingerprint
  require not statistics.has_collision(here.statistics, ours, there.statistics, theirs)
  require text_in(here, ours, article) == text_in(there, theirs, article)

  claim ours.splitting == theirs.splitting
  claim score_in(here, ours, expression, article) == score_in(there, theirs, expression, article)

  statistics.fingerprint_covers_summaries(here.statistics, ours, there.statistics, theirs)
  same_counts_score_alike(here.statistics, there.statistics, ours.sources, expression)
}

// Single words joined by OR, in any order and however often, get SEARCH's matches and scores.
pub proof fn alternatives_score_as_search(
  state: State,
  edition: Edition,
  operands: List<Expression>,
  written: [Text],
  query_words: [Text],
  article: ArticleId,
) {
  require operands.size == written.size
  require every at, word in written { operands[at] is :term(term) and term == [exactly(word)] }
  require every word: Text { query_words.has(word) == written.has(word) }
  require query_words.all_distinct(word => word)

  spec alternatives = Expression.group(:any_of, operands)
  claim score_in(state, edition, alternatives, article)
    == search.score_in(state, edition, query_words, article)

  if text_in(state, edition, article) is some(text) {
    words = text.bytes.word_list()
    prove every word in query_words {
      words.count(it => exactly(word).fits(it)) == articles.occurrences_in(text, word)
    }

    prove every at in 0..written.size {
      operands[at].holds_for(words) == (articles.occurrences_in(text, written[at]) > 0)
    }

    // So the two have the same matches, and the lemma gives those the same scores.
    prove alternatives.holds_for(words)
      == not query_words.all(word => articles.occurrences_in(text, word) == 0)

    words_add_alike(state.statistics, edition.sources, alternatives, written, query_words, text)
  }
}

// An edition that a change doesn't drop has the same matches as before, with the same scores.
// `State.rules` proves that every change meets the first `require`.
pub proof fn matches_never_change(
  before: State,
  after: State,
  name: Name,
  edition: Edition,
  expression: Expression,
) {
  require before.is_valid(), after.is_valid(), after.follows(before)
  require before.statistics.edition(name) == edition, after.statistics.edition(name) is not none

  claim after.statistics.edition(name) == edition
  claim every article: ArticleId {
    score_in(after, edition, expression, article) == score_in(before, edition, expression, article)
  }

  prove after.statistics.edition(name) == edition
  prove before.statistics.backs(edition) and after.statistics.backs(edition)

  same_counts_score_alike(before.statistics, after.statistics, edition.sources, expression)
  prove own_revision(after, edition) == own_revision(before, edition)
  prove own_revision(before, edition) is some(revision)
    and after.articles.reads_as(before.articles, revision)
}

// A reviewer follows the positions to the end, with any size for each page, while the shard goes
// through these states. They're never refused, and are shown every match exactly once, best first.
// The server doesn't call this. It's here to state that rule.
pub fn find_while_changing(
  states: [State],
  name: Name,
  edition: Edition,
  text: Text,
  expression: Expression,
  size_after: pure fn(Size) -> PageSize,
  changes_after: pure fn(Size) -> Size,
) -> List<Match> {
  require states.size > 0
  proved require states[0].statistics.edition(name) == edition
  proved require parser.parse(text, edition.splitting) returns parsed and parsed == expression
  proved require every state in states {
    can_score(state) and state.statistics.edition(name) is not none
  }

  proved require every i in 1..states.size { states[i].follows(states[i - 1]) }

  claim succeeds and is_ranking(result)
  claim if succeeds {
    are_matches(result.map(it => it.article), states[0], edition, expression)
  }

  claim if succeeds {
    every it: Match {
      result.has(it) == (score_in(states[0], edition, expression, it.article) == it.score)
    }
  }

  tag = tag_for(edition, expression)
  var shown = List<Match>(), position: Position? = none, now: Size = 0
  loop {
    invariant now < states.size and is_ranking(shown)
    invariant position is not some(given) or given.tag == tag
    invariant every it: Match {
      shown.has(it)
        == (score_in(states[0], edition, expression, it.article) == it.score
          and not is_past(position?.after, it))
    }

    now = min(now + changes_after(shown.size), states.size - 1)
    proof matches_last(states, now, name, edition, expression)
    query = Query { edition: name, size: size_after(shown.size), position, text }
    reply = find(states[now], query)
    prove is_page(reply.page, query.position?.after, query.size, article => {
      score_in(states[now], edition, expression, article)
    })

    shown.extend(reply.page.matches)
    prove if reply.page.rest is none {
      are_matches(shown.map(it => it.article), states[0], edition, expression)
    } by {
      whole_ranking(states[0], edition, expression, shown)
    }

    position = Position { after: (reply.page.rest else return shown).position, tag: reply.tag }
  }
}

// COUNT's number is how many articles that reviewer is shown.
pub proof fn count_is_number_shown(
  state: State,
  edition: Edition,
  expression: Expression,
  number: Int,
  shown: [ArticleId],
) {
  require is_count(number, state, edition, expression),
    are_matches(shown, state, edition, expression)

  claim shown.size == number

  prove every listed: List<ArticleId> {
    if are_matches(listed, state, edition, expression) { listed.size == shown.size }
  } by {
    same_amounts_add_alike(listed, _ => 1, shown, _ => 1)
  }
}

// ## Lemmas

spec fn exactly(word: Text) -> Pattern { Pattern { word, is_prefix: false } }

proof fn single_word(word: Text, text: Text) {
  spec words = text.bytes.word_list()
  claim words.count(it => exactly(word).fits(it)) == articles.occurrences_in(text, word)
  claim Expression.term([exactly(word)]).holds_for(words)
    == (articles.occurrences_in(text, word) > 0)
}

proof fn words_add_alike(
  statistics: Statistics,
  sources: [Source],
  expression: Expression,
  written: [Text],
  query_words: [Text],
  text: Text,
) {
  require expression.wanted() == written.map(word => exactly(word))
  require every word: Text { query_words.has(word) == written.has(word) }
  require query_words.all_distinct(word => word)

  spec words = text.bytes.word_list()
  claim sum_of_scores(statistics, sources, expression, words)
    == query_words.sum(word => search.word_score(totals(statistics, sources, word), text, word))

  patterns = query_words.map(word => exactly(word))
  has_exactly(written)
  has_exactly(query_words)
  same_amounts_add_alike(
    without_repeats(expression.wanted()),
    pattern => pattern_score(pattern_totals(statistics, sources, pattern), words, pattern),
    patterns,
    pattern => pattern_score(pattern_totals(statistics, sources, pattern), words, pattern),
  )

  prove every word in query_words {
    pattern_score(pattern_totals(statistics, sources, exactly(word)), words, exactly(word))
      == search.word_score(totals(statistics, sources, word), text, word)
  } by {
    single_word(word, text)
  }
}

proof fn has_exactly(words: [Text]) {
  claim every pattern: Pattern {
    words.map(word => exactly(word)).has(pattern)
      == (words.has(pattern.word) and not pattern.is_prefix)
  }
}

proof fn matches_last(
  states: [State],
  last: Int,
  name: Name,
  edition: Edition,
  expression: Expression,
) {
  require 0 <= last < states.size, states[0].statistics.edition(name) == edition
  require every state in states {
    state.is_valid() and state.statistics.edition(name) is not none
  }

  require every i in 1..states.size { states[i].follows(states[i - 1]) }
  decreases last

  claim states[last].statistics.edition(name) == edition
  claim every article: ArticleId {
    score_in(states[last], edition, expression, article)
      == score_in(states[0], edition, expression, article)
  }

  if last > 0 {
    matches_last(states, last - 1, name, edition, expression)
    matches_never_change(states[last - 1], states[last], name, edition, expression)
  }
}

proof fn same_counts_score_alike(
  a: Statistics,
  b: Statistics,
  sources: [Source],
  expression: Expression,
) {
  require statistics.has_same_counts(a, b, sources)

  claim every text: Text {
    words = text.bytes.word_list()
    sum_of_scores(a, sources, expression, words) == sum_of_scores(b, sources, expression, words)
  }

  prove listings_of(a, sources) == listings_of(b, sources)
  prove every word: Text { totals(a, sources, word) == totals(b, sources, word) }
  prove every pattern: Pattern {
    pattern_totals(a, sources, pattern) == pattern_totals(b, sources, pattern)
  }
}

proof fn whole_ranking(state: State, edition: Edition, expression: Expression, shown: [Match]) {
  require is_ranking(shown), has_scores_in_range(state, edition, expression)
  require every it: Match {
    shown.has(it) == (score_in(state, edition, expression, it.article) == it.score)
  }

  claim are_matches(shown.map(it => it.article), state, edition, expression)

  prove every article: ArticleId {
    if score_in(state, edition, expression, article) is some(score) {
      shown.has(Match { article, score })
    }
  }
}
