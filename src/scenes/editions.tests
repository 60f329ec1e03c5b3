// EDITION and DROP, and the old versions of articles that an edition keeps.
import tasks
import server/scenarios { stored_rows, wait }
import ./helpers {
  coordinator, edition, editor, example_matches, load_example, peer, search, with_shard,
}

with scenarios

test "an edition is made from this shard's newest summary and those of its peers" {
  with_shard(() => {
    expect coordinator("EDITION e here:0") == "ERR not_received"
    expect coordinator("PUBLISH") == "OK here:0"
    expect peer("north", "SUMMARY 4 10 90\naspirin 3\nEND") == "OK"
    expect coordinator("EDITION e here:0 north:5") == "ERR not_received"
    expect coordinator("EDITION e here:0 north:3") == "ERR stale"
    expect coordinator("EDITION e north:4") == "ERR own_shard"
    expect coordinator("EDITIONS") == "OK 0"

    fingerprint = edition("e north:4 here:0")
    expect coordinator("EDITIONS") == "OK 1\ne {fingerprint} here:0 north:4"
    expect edition("same here:0 north:4") == fingerprint
    expect edition("alone here:0") != fingerprint
  })
}

test "an edition's name keeps its meaning until it's dropped" {
  with_shard(() => {
    expect coordinator("PUBLISH") == "OK here:0"
    expect peer("north", "SUMMARY 4 10 90\naspirin 3\nEND") == "OK"
    fingerprint = edition("e here:0 north:4")
    expect peer("north", "SUMMARY 5 10 90\naspirin 4\nEND") == "OK"
    expect edition("e here:0 north:4") == fingerprint
    expect coordinator("EDITION e here:0 north:5") == "ERR conflict"
    expect coordinator("EDITION other here:0 north:4") == "ERR stale"
    expect stored_rows("statistics.summaries").size == 3

    expect coordinator("DROP e\nDROP e") == "OK\nOK"
    expect stored_rows("statistics.summaries").size == 2
    expect edition("e here:0 north:5") != fingerprint
  })
}

test "of two coordinators that want one name for different editions, only one gets it" {
  with_shard(() => {
    expect coordinator("PUBLISH") == "OK here:0"
    expect peer("north", "SUMMARY 4 0 0\nEND") == "OK"
    replies = simulate(only: [], () => {
      tasks.map(["here:0", "here:0 north:4"], sources => coordinator("EDITION e {sources}"))
    }).sorted()

    expect replies[0] == "ERR conflict" and replies[1].starts_with("OK ")
  })
}

// ## Old versions

fn stored_versions() -> Size {
  wait(1s)
  stored_rows("articles.versions").size
}

test "an old version is kept for as long as an edition has it, and then removed" {
  with_shard(() => {
    _ = load_example()
    expect editor("DELETE 2\nPUT 3 draft\nPUT 3 final") == "OK 5\nOK 6\nOK 7"
    expect coordinator("PUBLISH") == "OK here:7"
    expect stored_versions() == 5
    expect search("e", 9, "-", "aspirin warfarin").matches == example_matches

    expect coordinator("DROP e") == "OK"
    expect stored_versions() == 3
  })
}

test "whatever fails, an edition's answers stay the same, and a confirmed edition is kept" {
  with_shard(() => {
    _ = load_example()
    expect editor("DELETE 2\nPUT 3 draft\nPUT 3 warfarin") == "OK 5\nOK 6\nOK 7"
    reply = simulate(() => {
      _ = coordinator("PUBLISH")
      coordinator("EDITION later here:7")
    })

    expect search("e", 9, "-", "aspirin warfarin").matches == example_matches
    if reply.starts_with("OK") {
      expect search("later", 9, "-", "draft warfarin").matches == "3=980829253"
    }
  })
}

test "whatever fails while an edition is dropped and swept, another keeps its answers" {
  with_shard(() => {
    _ = load_example()
    expect editor("DELETE 1\nPUT 3 draft\nPUT 3 warfarin") == "OK 5\nOK 6\nOK 7"
    expect coordinator("PUBLISH") == "OK here:7"
    _ = edition("later here:7 north:1")
    before = search("later", 9, "-", "aspirin warfarin")

    reply = simulate(() => {
      dropped = coordinator("DROP e")
      wait(1s)
      dropped
    })

    expect search("later", 9, "-", "aspirin warfarin") == before
    if coordinator("SEARCH e 9 - aspirin") == "ERR no_edition" {
      wait(2m)
      expect stored_versions() == 3
    } else {
      expect reply != "OK" and search("e", 9, "-", "aspirin warfarin").matches == example_matches
    }
  })
}
