// The spec's rules about answers, which compare two shards or two moments.
part of search

// If two shards reply with the same fingerprint, then an article with the same words has the same
// score on both for any query, whatever else they hold.
pub proof fn same_score_on_any_shard(
  here: State,
  ours: Edition,
  there: State,
  theirs: Edition,
  text: Text,
  article: ArticleId,
) {
  require here.statistics.backs(ours), there.statistics.backs(theirs)
  require ours.fingerprint == theirs.fingerprint
  require not statistics.has_collision(here.statistics, ours, there.statistics, theirs)
  require text_in(here, ours, article) == text_in(there, theirs, article)

  claim score_in(here, ours, distinct_words(ours, text), article)
    == score_in(there, theirs, distinct_words(theirs, text), article)

  statistics.fingerprint_covers_summaries(here.statistics, ours, there.statistics, theirs)
  same_counts_score_alike(
    here.statistics,
    there.statistics,
    ours.sources,
    distinct_words(ours, text),
  )
}

// An edition that a change doesn't drop gives every article the same score as before. `State.rules`
// proves that every change meets the first `require`.
pub proof fn scores_never_change(
  before: State,
  after: State,
  name: Name,
  edition: Edition,
  query_words: [Text],
) {
  require before.is_valid(), after.is_valid(), after.follows(before)
  require before.statistics.edition(name) == edition, after.statistics.edition(name) is not none

  claim after.statistics.edition(name) == edition
  claim every article: ArticleId {
    score_in(after, edition, query_words, article)
      == score_in(before, edition, query_words, article)
  }

  prove after.statistics.edition(name) == edition
  prove before.statistics.backs(edition) and after.statistics.backs(edition)

  same_counts_score_alike(before.statistics, after.statistics, edition.sources, query_words)
  prove own_revision(after, edition) == own_revision(before, edition)
  prove own_revision(before, edition) is some(revision)
    and after.articles.reads_as(before.articles, revision)
}

// A reader follows the positions to the end, with any size for each page, while the shard goes
// through these states. They're never refused, and are shown every match exactly once, best first.
// The server doesn't call this. It's here to state that rule.
pub fn read_while_changing(
  states: [State],
  name: Name,
  text: Text,
  size_after: pure fn(Size) -> PageSize,
  changes_after: pure fn(Size) -> Size,
) -> List<Match> {
  require states.size > 0
  proved require every state in states {
    is_sound(state) and state.statistics.edition(name) is not none
  }

  proved require every i in 1..states.size { states[i].follows(states[i - 1]) }

  claim succeeds and is_ranking(result)
  claim if succeeds and states[0].statistics.edition(name) is some(edition) {
    every it: Match {
      result.has(it)
        == (score_in(states[0], edition, distinct_words(edition, text), it.article) == it.score)
    }
  }

  edition = states[0].statistics.edition(name) else panic("every state has it")
  query_words = distinct_words(edition, text)
  tag = tag_for(edition, query_words)
  var shown = List<Match>(), position: Position? = none, now: Size = 0
  loop {
    invariant now < states.size and is_ranking(shown)
    invariant position is not some(given) or given.tag == tag
    invariant every it: Match {
      shown.has(it)
        == (score_in(states[0], edition, query_words, it.article) == it.score
          and not is_past(position?.after, it))
    }

    now = min(now + changes_after(shown.size), states.size - 1)
    proof scores_last(states, now, name, edition, query_words)
    query = Query { edition: name, size: size_after(shown.size), position, text }
    reply = answer(states[now], query)
    prove is_page(reply.page, query.position?.after, query.size, article => {
      score_in(states[now], edition, query_words, article)
    })

    shown.extend(reply.page.matches)
    position = Position { after: (reply.page.rest else return shown).position, tag: reply.tag }
  }
}

// ## Lemmas

proof fn scores_last(
  states: [State],
  last: Int,
  name: Name,
  edition: Edition,
  query_words: [Text],
) {
  require 0 <= last < states.size, states[0].statistics.edition(name) == edition
  require every state in states {
    state.is_valid() and state.statistics.edition(name) is not none
  }

  require every i in 1..states.size { states[i].follows(states[i - 1]) }
  decreases last

  claim states[last].statistics.edition(name) == edition
  claim every article: ArticleId {
    score_in(states[last], edition, query_words, article)
      == score_in(states[0], edition, query_words, article)
  }

  if last > 0 {
    scores_last(states, last - 1, name, edition, query_words)
    scores_never_change(states[last - 1], states[last], name, edition, query_words)
  }
}

proof fn same_counts_score_alike(
  a: Statistics,
  b: Statistics,
  sources: [Source],
  query_words: [Text],
) {
  require statistics.has_same_counts(a, b, sources)

  claim every found: Text? {
    score_of(a, sources, query_words, found) == score_of(b, sources, query_words, found)
  }

  prove every word: Text { totals(a, sources, word) == totals(b, sources, word) }
}
