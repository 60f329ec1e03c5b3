// SEARCH, and paging through its matches.
import tasks
import server/scenarios { power_loss, start }
import ./helpers {
  ShownPage, coordinator, edition, editor, example_matches, found, load_example, peer, search,
  with_shard,
}

with scenarios

test "a word's weight comes from all of the edition's shards" {
  with_shard(() => {
    fingerprint = load_example()
    expect search("e", 9, "-", "aspirin warfarin")
      == ShownPage { fingerprint, bound: "-", position: "-", matches: example_matches }

    _ = edition("alone here:4")
    expect search("alone", 9, "-", "aspirin warfarin").matches
      == "1=1203972804, 2=693147180, 3=693147180"
    expect search("e", 9, "-", "statin").matches == "" and search("e", 9, "-", "?").matches == ""
  })
}

test "paging goes on through edits, newer summaries and a power failure" {
  with_shard(() => {
    _ = load_example()
    first = search("e", 1, "-", "aspirin warfarin")
    expect first.matches == "2=1386294361" and first.bound == "1386294361"

    expect editor("DELETE 3\nPUT 2 aspirin\nPUT 5 warfarin") == "OK 5\nOK 6\nOK 7"
    expect peer("north", "SUMMARY 2 9 99\nwarfarin 9\nEND") == "OK"
    expect coordinator("PUBLISH") == "OK here:7"
    power_loss()
    start([])

    second = search("e", 1, first.position, "Warfarin, ASPIRIN aspirin")
    expect second.matches == "3=1386294361" and second.bound == "430782916"
    third = search("e", 1, second.position, "aspirin warfarin")
    expect third.matches == "1=430782916" and third.position == "-"
  })
}

test "a position is refused for other words, or once its edition's name has been reused" {
  with_shard(() => {
    _ = load_example()
    position = search("e", 1, "-", "warfarin").position
    expect coordinator("SEARCH e 1 {position} aspirin") == "ERR wrong_position"
    expect coordinator("DROP e\nSEARCH e 1 {position} warfarin") == "OK\nERR no_edition"
    _ = edition("e here:4")
    expect coordinator("SEARCH e 1 {position} warfarin") == "ERR wrong_position"
  })
}

test "a search isn't disturbed by what others do at the same time" {
  with_shard(() => {
    _ = load_example()
    _ = simulate(
      only: [],
      () => tasks.all(
        () => { expect editor("DELETE 2\nPUT 3 aspirin") == "OK 5\nOK 6" },
        () => {
          expect peer("north", "SUMMARY 2 9 99\nwarfarin 9\nEND") == "OK"
        },
        () => { expect coordinator("PUBLISH").starts_with("OK here:") },
        () => {
          expect search("e", 9, "-", "aspirin warfarin").matches == example_matches
        },
        () => { expect found("e", "asp* OR warfarin") == example_matches },
      ),
    )
  })
}
