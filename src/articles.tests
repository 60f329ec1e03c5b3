fn Articles.found(self, word: Str, revision: Revision) -> List<Text> {
  @postings(word, revision).map(it => "{it.article}: {it.occurrences} of {it.length}").sorted()
}

test "the articles can be read as they were at each revision" {
  var articles = Articles()
  articles.put(7, "Aspirin, and more aspirin")
  articles.put(8, "aspirin aspirins")
  articles.put(7, "warfarin")
  articles.delete(8)
  articles.put(8, "aspirin")

  expect articles.found("aspirin", 0) == []
  expect articles.found("aspirin", 1) == ["7: 2 of 4"]
  expect articles.found("aspirin", 2) == ["7: 2 of 4", "8: 1 of 2"]
  expect articles.found("aspirin", 3) == ["8: 1 of 2"]
  expect articles.found("aspirin", 4) == []
  expect articles.found("aspirin", 5) == ["8: 1 of 1"]
  expect articles.found("warfarin", 2) == []
  expect articles.found("warfarin", 3) == ["7: 1 of 1"]
}
