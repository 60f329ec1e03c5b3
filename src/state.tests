// The rules are there for the day that some code breaks them, so these break them on purpose.
import error
import system { FakeDisk }
import server/rules

with Fs, Disk, FileInfo, FileControl = FakeDisk.new()

pub fn named_state(name: Name) -> State { State { name } }

test "a change is refused if it removes a version that's needed" {
  with saved_state.Store = database.open_in("data") {
    database.change(rules.no_caller(), (state, _) => {
      state.set_name("here")
      state.articles.put(7, "aspirin")
    })

    expect database.change(rules.no_caller(), (state, tx) => {
      tx.skip_proof()
      articles.remove_version(edit state.articles, (7, 1))
    }) fails error.Error { status: 500, .. }

    expect database.state().articles.postings("aspirin", 1).size == 1
  }
}

test "a change is refused if it removes a summary that an edition has" {
  with saved_state.Store = database.open_in("data") {
    source = Source { shard: "here", number: 0 }
    database.change(rules.no_caller(), (state, _) => {
      state.set_name("here")
      _ = state.publish(source, Frozen.of(state.articles.summarize()))
      _ = state.statistics.make_edition("e", [source])
    })

    expect database.change(rules.no_caller(), (state, tx) => {
      tx.skip_proof()
      statistics.remove_summary(edit state.statistics, source)
    }) fails error.Error { status: 500, .. }

    expect database.state().statistics.numbers_of("here") == [0]
  }
}

test "a summary that was overtaken while it was being made isn't published" {
  var state = named_state("here")
  slow = Frozen.of(state.articles.summarize())
  state.articles.put(7, "aspirin")
  later = Source { shard: "here", number: 1 }
  expect state.publish(later, Frozen.of(state.articles.summarize())) == later

  expect state.publish(Source { shard: "here", number: 0 }, slow) == later
  expect state.published_revisions() == [1]
}
