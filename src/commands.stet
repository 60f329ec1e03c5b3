// Carries out requests. A write gets its reply only once it's on disk, and a read sees only what's
// on disk.
import error
import tasks
import server/listener
import server/rules
import server/saved_state
import ./access { Caller }
import ./articles { ArticleId, Articles, Revision }
import ./protocol { Request }
import ./refusal { Refusal }
import ./room
import ./search
import ./snapshots
import ./state { database, State }
import ./statistics { Name, Source, Statistics }
import ./stops
import ./strategy
import ./summary { Summary }

// Returns the reply, without its last newline.
pub fn run(edit connection: listener.Connection, caller: Caller, request: Request) -> Text {
  proved require caller.may_make(request)

  // Only an editor changes or confirms articles, and only as they asked.
  claim before Articles.put(_, article, text) {
    caller.role is :editor and request is :put(asked, sent) and asked == article and sent == text
  }

  claim before Articles.has_words_of(_, article, text) {
    caller.role is :editor and request is :put(asked, sent) and asked == article and sent == text
  }

  claim before Articles.delete(_, article) {
    caller.role is :editor and request == :delete(article)
  }

  // A summary is this shard's own, which a coordinator asked for, or else the calling peer's, which
  // is the one that was read to its end, under the number that it came with.
  claim never uses Statistics.accept except [State.publish, State.receive]
  claim before State.publish(_, _, _) { caller.role is :coordinator and request is :publish }
  claim before State.receive(_, source, summary) {
    request is :summary(header)
      and caller.role is :peer
      and source.shard == caller.name
      and source.number == header.number
      and any protocol.read_summary(_, asked) returned sent {
        asked == header and summary.has_counts_of(sent)
      }
  }

  // Only a coordinator forgets a peer, or makes, drops or searches an edition, and only the one
  // that they named.
  claim before Statistics.forget(_, shard) {
    caller.role is :coordinator and request == :forget(shard)
  }

  claim before Statistics.make_edition(_, name, sources) {
    caller.role is :coordinator and request == :edition(name, sources)
  }

  claim before Statistics.drop_edition(_, name) {
    caller.role is :coordinator and request == :drop(name)
  }

  claim before search.answer(_, _) { caller.role is :coordinator }
  claim before strategy.find(_, _) { caller.role is :coordinator }
  claim before strategy.count(_, _, _) { caller.role is :coordinator }

  // A write is only confirmed once the store has saved it.
  claim if succeeds
      and request is not :publish | :shards | :editions | :search(_) | :find(_) | :count(_, _) {
    saved_state.Database.change returned _
  }

  // A search's reply is the answer to the query that was asked.
  claim if succeeds and request is :search(query) {
    any search.answer(_, asked) returned found {
      asked == query and result == protocol.format_answer(found)
    }
  }

  claim if succeeds and request is :find(query) {
    any strategy.find(_, asked) returned found {
      asked == query and result == protocol.format_answer(found)
    }
  }

  claim if succeeds and request is :count(name, text) {
    any strategy.count(_, asked_name, asked_text) returned count {
      asked_name == name
        and asked_text == text
        and result == "OK {count.fingerprint} {count.matches}"
    }
  }

  match request {
    :put(article, text) => "OK {put(article, text)}"
    :delete(article) => change(state => {
      state.articles.delete(article)
      "OK {state.articles.revision}"
    })
    :summary(header) => {
      // A peer's token says who it is, so it can't send a summary for another.
      shard = Name.of(caller.name) else fail Refusal.forbidden
      if shard == database.state().own_name() { fail Refusal.forbidden }
      summary = Frozen.of(protocol.read_summary(edit connection, header))
      change(state => state.receive(Source { shard, number: header.number }, summary))
      "OK"
    }
    :publish => "OK {publish().label()}"
    :shards => list_shards(database.state().statistics)
    :forget(shard) => change(state => {
      if shard == state.own_name() { fail Refusal.own_shard }
      state.statistics.forget(shard)
      "OK"
    })
    :edition(name, sources) => change(state => {
      if not sources.any(source => source.shard == state.own_name()) { fail Refusal.own_shard }
      "OK {state.statistics.make_edition(name, sources).fingerprint}"
    })
    :editions => list_editions(database.state().statistics)
    :drop(name) => change(state => {
      state.statistics.drop_edition(name)
      "OK"
    })
    :search(query) => {
      answer = snapshots.read(state => search.answer(state, query)) else fail Refusal.down
      protocol.format_answer(answer)
    }
    :find(query) => {
      answer = snapshots.read(state => strategy.find(state, query)) else fail Refusal.down
      protocol.format_answer(answer)
    }
    :count(name, text) => {
      count = snapshots.read(state => strategy.count(state, name, text)) else fail Refusal.down
      "OK {count.fingerprint} {count.matches}"
    }
  }
}

fn put(article: ArticleId, text: Str) -> Revision {
  if not room.has_room_for_version(database.state().articles.version_count()) {
    return confirm_unchanged(article, text)
  }

  room.wait_to_change_index(articles.estimated_rows(text))
  change(state => {
    state.articles.put(article, text)
    state.articles.revision
  })
}

// An article that already has these words needs no room. This edits nothing, but it's a change so
// that it comes after other editors' changes that are still being saved.
fn confirm_unchanged(article: ArticleId, text: Str) -> Revision {
  change(state => {
    if not state.articles.has_words_of(article, text) { fail Refusal.full }
    state.articles.revision
  })
}

// Summarizes this shard's articles, from a snapshot so that editors needn't wait.
fn publish() -> Source {
  current = database.state().current_source()
  if database.state().statistics.newest_of(current.shard) == current { return current }

  (source, summary) = summarize()
  change(state => state.publish(source, summary))
}

fn summarize() -> (Source, Frozen<Summary>) {
  claim if succeeds { result.1.is_well_formed() }

  snapshots.read(state => (state.current_source(), Frozen.of(state.articles.summarize())))
    else fail Refusal.down
}

fn list_shards(statistics: Statistics) -> Text {
  sources = statistics.newest_sources()
  protocol.listing(sources.map(source => protocol.format_shard(source, statistics.summary(source))))
}

fn list_editions(statistics: Statistics) -> Text {
  protocol.listing(statistics.all_editions().map(((name, edition)) => {
    "{name} {edition.fingerprint} {edition.sources.map(source => source.label()).join(" ")}"
  }))
}

// Saves all of the edits that `apply` makes, or none if it fails. Saving takes several times the
// memory of what's saved, so it's isolated, to learn whether a stop came before anything was saved.
fn change<T: Copy + Owned>(apply: pure fn(edit State) -> T fails Refusal uses nothing) -> T {
  stops.begin_change()
  tasks.isolated(() => save(apply)) catch tasks.StopReport(stop) {
    is_full = stop.reason is :memory and not stop.had_side_effect
    fail if is_full { Refusal.full } else { Refusal.down }
  }
}

fn save<T: Copy + Owned>(apply: pure fn(edit State) -> T fails Refusal uses nothing) -> T {
  database.change(rules.no_caller(), (state, _) => apply(edit state)) catch error.Error(failure) {
    Log.line("can't save a change: {failure}")
    fail if failure.status == 507 and failure.had_no_effect() { Refusal.full } else { Refusal.down }
  }
}
