fn Articles.found(self, word: Str, revision: Revision) -> List<Text> {
  @postings(word, revision).map(it => "{it.article}: {it.occurrences} of {it.length}").sorted()
}

// For tests that break the rule on history.
pub fn remove_version(edit articles: Articles, key: VersionKey) { articles.versions.remove(key) }

test "the articles can be read as they were at each revision" {
  var articles = Articles()
  articles.put(7, "Aspirin, and more aspirin")
  articles.put(8, "aspirin aspirins")
  articles.put(7, "warfarin")
  articles.delete(8)
  articles.put(8, "aspirin")

  expect articles.found("aspirin", 0) == []
  expect articles.found("aspirin", 1) == ["7: 2 of 4"]
  expect articles.found("aspirin", 2) == ["7: 2 of 4", "8: 1 of 2"]
  expect articles.found("aspirin", 3) == ["8: 1 of 2"]
  expect articles.found("aspirin", 4) == []
  expect articles.found("aspirin", 5) == ["8: 1 of 1"]
  expect articles.found("warfarin", 2) == []
  expect articles.found("warfarin", 3) == ["7: 1 of 1"]
}

test "an ended version isn't found, whether few or many others have ended" {
  var articles = Articles()
  for article in [7, 8] { articles.put(article, "aspirin") }
  for draft in 0..each(0, 5) { articles.put(9, "draft {draft}") }
  articles.delete(7)

  expect articles.found("aspirin", articles.revision - 1) == ["7: 1 of 1", "8: 1 of 1"]
  expect articles.found("aspirin", articles.revision) == ["8: 1 of 1"]
}

test "every article is a candidate for a prefix that has most of the index" {
  var articles = Articles()
  articles.put(7, List.filled_by(100, at => "μ{at}").join(" "))
  articles.put(8, "я")
  articles.delete(7)

  expect articles.entry_count(Pattern { word: "μ1", is_prefix: false }) == 1
  expect articles.entry_count(Pattern { word: "μ1", is_prefix: true }) == 11
  expect articles.candidates(Set.of([Pattern { word: "μ1", is_prefix: true }]), 2).keys() == [7]
  expect articles.candidates(Set.of([Pattern { word: "μ", is_prefix: true }]), 2).keys() == [7, 8]
}

test "a summary counts each current article once for each word that it has" {
  var articles = Articles()
  expect articles.summarize().articles == 0

  articles.put(1, "p53 p53 P5 μ")
  articles.put(2, "replaced p53")
  articles.put(2, "p53 z")
  articles.put(3, "deleted p5")
  articles.delete(3)
  articles.put(4, "")

  summary = articles.summarize()
  expect summary.articles == 3 and summary.total_length == 6
  expect summary.listing == "p5 1\np53 2\nz 1\nμ 1\n"
}

test "a version is needed by a published revision that has it, and by any that may yet be" {
  var articles = Articles()
  for text in ["one", "two", "three", "four"] { articles.put(7, text) }

  expect articles.unneeded_versions([]) == []
  expect articles.unneeded_versions([2]) == [(7, 1)]
  expect articles.unneeded_versions([2, 4]) == [(7, 1), (7, 3)]

  articles.remove_unneeded([(7, 1), (7, 2), (7, 4), (8, 1)], [2, 4])
  expect articles.versions.all().keys() == [(7, 2), (7, 3), (7, 4)]
}

test "the rule on history refuses a change to an earlier revision" {
  var before = Articles()
  before.put(7, "aspirin")

  var after = copy before
  expect after.keeps_history_of(before, [1])
  match each(0..3) {
    0 => after.versions.put((8, 1), Version { words: "backdated" })
    1 => after.versions.put((7, 1), Version { words: "rewritten", until: 2 })
    else => after.versions.put((7, 1), Version { words: "aspirin", until: 1 })
  }

  expect not after.keeps_history_of(before, [1])
}

// ## Against a plain copy of the articles at each revision

// One word begins another, since the index is walked by prefixes.
type Word = p5 | p53 | z
type Abstract = List<Word> where it.size <= 5
type Article = Int where 1 <= it <= 4
type Library = Map<Article, Abstract>

// `publish` keeps the current revision, `release` gives up an earlier one.
type Step = put(Article, Abstract) | delete(Article) | publish | release(u8)
type Steps = List<Step> where it.size <= 24

fn expect_postings(articles: Articles, revision: Revision, library: Library) {
  for word in Word.all {
    expected = library.filter((_, text) => text.has(word)).map((article, text) => {
      "{article}: {text.count(other => other == word)} of {text.size}"
    })

    expect articles.found(word.name, revision) == expected.sorted()
  }
}

fn expect_candidates(articles: Articles, revision: Revision, library: Library) {
  patterns: List<(Text, Bool, List<Word>)> = [
    ("p", true, [:p5, :p53]),
    ("p5", true, [:p5, :p53]),
    ("p5", false, [:p5]),
    ("p53", true, [:p53]),
  ]

  for (word, is_prefix, meant) in patterns {
    expected = library.filter((_, text) => text.any(it => meant.has(it)))
    expect articles.candidates(Set.of([Pattern { word, is_prefix }]), revision)
      == Set.of(expected.map((article, _) => ArticleId(article)))
  }

  for article in 1..=4 {
    expect articles.text_at(article, revision)
      == library.get(article).map(text => text.map(word => word.name).join(" "))
  }
}

fn expect_summary(summary: Summary, library: Library) {
  texts = library.values()
  expect summary.articles == texts.size and summary.total_length == texts.sum(text => text.size)
  for word in Word.all {
    expect summary.articles_with(word.name) == texts.count(text => text.has(word))
  }
}

test "each revision that's kept reads as it did, through any edits and sweeps" (steps: Steps) {
  var articles = Articles(), published = List<Revision>()
  var library = Library(), history: List<Library> = [Library()]
  for step in steps {
    match step {
      :put(article, text) => {
        articles.put(article, text.map(word => word.name).join(", "))
        library[article] = text
      }
      :delete(article) => {
        articles.delete(article)
        library.swap_remove(article)
      }
      :publish => published.push_unique(articles.revision)
      :release(at) => if published.size > 1 { published.remove(Int(at) % (published.size - 1)) }
    }

    if history.last() != library { history.push(library) }
    expect articles.revision == history.size - 1
    expect_summary(articles.summarize(), library)

    articles.remove_unneeded(articles.unneeded_versions(published), published)
    for revision, as_it_was in history {
      if published.has(revision) or revision > (published.last() else -1) {
        expect_postings(articles, revision, as_it_was)
        expect_candidates(articles, revision, as_it_was)
      }
    }
  }
}
