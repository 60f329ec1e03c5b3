fn Articles.found(self, word: Str, revision: Revision) -> List<Text> {
  @postings(word, revision).map(it => "{it.article}: {it.occurrences} of {it.length}").sorted()
}

test "the articles can be read as they were at each revision" {
  var articles = Articles()
  articles.put(7, "Aspirin, and more aspirin")
  articles.put(8, "aspirin aspirins")
  articles.put(7, "warfarin")
  articles.delete(8)
  articles.put(8, "aspirin")

  expect articles.found("aspirin", 0) == []
  expect articles.found("aspirin", 1) == ["7: 2 of 4"]
  expect articles.found("aspirin", 2) == ["7: 2 of 4", "8: 1 of 2"]
  expect articles.found("aspirin", 3) == ["8: 1 of 2"]
  expect articles.found("aspirin", 4) == []
  expect articles.found("aspirin", 5) == ["8: 1 of 1"]
  expect articles.found("warfarin", 2) == []
  expect articles.found("warfarin", 3) == ["7: 1 of 1"]
}

test "a summary counts each current article once for each word that it has" {
  var articles = Articles()
  expect articles.summarize().articles == 0

  articles.put(1, "p53 p53 P5 β")
  articles.put(2, "replaced p53")
  articles.put(2, "p53 z")
  articles.put(3, "deleted p5")
  articles.delete(3)
  articles.put(4, "")

  summary = articles.summarize()
  expect summary.articles == 3 and summary.total_length == 6
  expect summary.listing == "p5 1\np53 2\nz 1\nβ 1\n"
}

test "a version is needed by a published revision that has it, and by any that may yet be" {
  var articles = Articles()
  for text in ["one", "two", "three", "four"] { articles.put(7, text) }

  expect articles.unneeded_versions([]) == []
  expect articles.unneeded_versions([2]) == [(7, 1)]
  expect articles.unneeded_versions([2, 4]) == [(7, 1), (7, 3)]
}

test "the rule on history refuses a change to an earlier revision" {
  var before = Articles()
  before.put(7, "aspirin")

  var after = copy before
  expect after.keeps_history_of(before, [1])
  match each(0..3) {
    0 => after.versions.put((8, 1), Version { words: "backdated" })
    1 => after.versions.put((7, 1), Version { words: "rewritten", until: 2 })
    else => after.versions.put((7, 1), Version { words: "aspirin", until: 1 })
  }

  expect not after.keeps_history_of(before, [1])
}
