// SUMMARY, PUBLISH and FORGET.
import tasks
import server/scenarios
import ./helpers { coordinator, edition, editor, peer, shards, with_shard }

with scenarios

// ## Peers' summaries

test "a newer summary replaces the older one, and a late or repeated one changes nothing" {
  with_shard(() => {
    expect peer("north", "SUMMARY 4 10 90\naspirin 3\nEND") == "OK"
    expect peer("south", "SUMMARY 1 5 50\naspirin 5\nEND") == "OK"
    expect peer("north", "SUMMARY 9 8 70\nwarfarin 2\nEND") == "OK"
    expect shards() == ["north:9 8 70", "south:1 5 50"]

    before = coordinator("SHARDS")
    expect peer("north", "SUMMARY 9 8 70\nwarfarin 2\nEND") == "OK"
    expect peer("north", "SUMMARY 9 8 70\nwarfarin 1\nEND") == "ERR conflict"
    expect peer("north", "SUMMARY 4 10 90\naspirin 3\nEND") == "ERR stale"
    expect coordinator("SHARDS") == before
  })
}

test "no part of a bad or unfinished summary is used" {
  with_shard(() => {
    expect peer("north", "SUMMARY 1 10 90\naspirin 3\nEND") == "OK"
    expect peer("north", "SUMMARY 2 10 90\naspirin 3\nwarfarin 11\nEND") == "ERR bad_summary"
    expect peer("north", "SUMMARY 3 10 90\naspirin 3") == ""
    expect shards() == ["north:1 10 90"]
  })
}

test "a peer's summary may have words that an earlier release saved" {
  with_shard(() => {
    expect peer("north", "SUMMARY 1 1 3\ngießen 1\nløken 1\nα 1\nEND") == "OK"
  })
}

test "a peer can't speak for this shard" {
  with_shard(() => {
    expect peer("here", "SUMMARY 5 0 0\nEND") == "ERR forbidden"
    expect shards() == []
  })
}

test "of summaries that arrive at once, the newest is kept" {
  with_shard(() => {
    replies = simulate(only: [], () => {
      tasks.map([2, 3, 1], n => peer("north", "SUMMARY {n} {n} 9\naspirin 1\nEND"))
    })

    expect replies[1] == "OK" and replies.all(reply => reply == "OK" or reply == "ERR stale")
    expect shards() == ["north:3 3 9"]
  })
}

test "whatever fails, a summary is replaced whole or not at all, and a confirmed one is kept" {
  with_shard(() => {
    expect peer("north", "SUMMARY 1 10 90\naspirin 3\nEND") == "OK"
    reply = simulate(() => peer("north", "SUMMARY 2 8 70\nwarfarin 2\nEND"))
    held = shards()
    expect held == ["north:2 8 70"] or (held == ["north:1 10 90"] and reply != "OK")
  })
}

test "a peer that no edition uses can be forgotten, so that its numbers can start again" {
  with_shard(() => {
    expect coordinator("PUBLISH") == "OK here:0"
    expect peer("north", "SUMMARY 4 10 90\naspirin 3\nEND") == "OK"
    fingerprint = edition("e here:0 north:4")
    expect peer("north", "SUMMARY 5 10 90\naspirin 3\nEND") == "OK"
    expect coordinator("FORGET north\nFORGET here") == "ERR in_use\nERR own_shard"
    expect coordinator("DROP e\nFORGET north") == "OK\nOK"
    expect shards() == ["here:0 0 0"]

    expect peer("north", "SUMMARY 4 10 90\naspirin 2\nEND") == "OK"
    expect edition("e here:0 north:4") != fingerprint
  })
}

// ## This shard's summary

test "a shard's own summary is numbered by its revision, and replaces its older one" {
  with_shard(() => {
    expect coordinator("PUBLISH") == "OK here:0"
    expect editor("PUT 7 aspirin and aspirin\nPUT 8 warfarin") == "OK 1\nOK 2"
    expect shards() == ["here:0 0 0"]
    expect coordinator("PUBLISH\nPUBLISH") == "OK here:2\nOK here:2"
    expect shards() == ["here:2 2 4"]
  })
}

test "each publication covers the edits that were confirmed before it" {
  with_shard(() => {
    simulate(only: [], () => tasks.map_index(3, i => {
      revision = editor("PUT {i + 1} aspirin").strip_prefix("OK ")?.to_int() else panic("refused")
      expect coordinator("PUBLISH").strip_prefix("OK here:")?.to_int() is some(n) and n >= revision
    }))

    expect shards() == ["here:3 3 3"]
  })
}
