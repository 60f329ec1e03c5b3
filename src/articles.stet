// This shard's own articles. Each edit makes a new revision, and an article's earlier versions are
// kept, so that the articles can be read as they were at an earlier revision.
import server/store
import ./expression { Pattern }
import ./merge { Merge, sorted_words }
import ./summary { Builder, Summary }
import ./words

// The numbers in the protocol stop here, so that a client can hold them in a double.
pub const max_number = (1 << 53) - 1

pub type ArticleId = Int where 1 <= it <= max_number

// The number of edits that have been made.
pub type Revision = Int where 0 <= it <= max_number

// The `until` of a version that hasn't been replaced or deleted. It's after every revision.
const no_end = max_number + 1

// The article, and the revision that added this version of it.
pub type VersionKey = (ArticleId, Revision)

// How many words an article has. A line of the protocol can't hold more.
pub type Length = Int where 0 <= it <= 1_000_000

// `words` has the text's words with a space between them, so a later release of Unicode can't
// change them. `until` is the first revision that doesn't have this version.
data Version { words: Text, until: Int = no_end }

// `postings` is the inverted index. Its key is a word, how often the version has the word, and its
// length, which is all that a score needs. It leaves out `until`, so that a DELETE doesn't touch
// it. Moving an entry for each word would take more memory than a full shard has.
// `until` counts the current versions, and adds up their lengths.
data VersionIndexes { postings: store.Index<(Text, Int, Int)>, until: store.Index<Int> }

VersionIndexes is store.Indexes<VersionKey, Version> {
  fn add_keys(edit self, _key: VersionKey, version: Version) {
    // Each of the version's words is indexed with its true count and length, and nothing else is.
    claim every key: (Text, Int, Int) {
      (word, occurrences, length) = key
      is_true = occurrences == occurrences_in(version.words, word) > 0
        and length == length_of(version.words)
      @postings.has(key) == (old @postings.has(key) or is_true)
    }

    claim every until: Int {
      @until.has(until) == (old @until.has(until) or until == version.until)
    }

    var counts = Map<Text, Int>(), length: Size = 0
    for word in version.words.words() {
      invariant length + _rest.remaining().size == length_of(version.words)
      invariant every other: Text {
        (counts.get(other) else 0) + _rest.remaining().count_of(other.bytes)
          == occurrences_in(version.words, other)
      }

      invariant every _, count in counts { count > 0 }

      counts.increment(word)
      length += 1
    }

    for word, count in counts {
      invariant every key: (Text, Int, Int) {
        is_done = counts.get(key.0) == key.1 and not _rest.has(key.0)
        @postings.has(key) == (old @postings.has(key) or (is_done and key.2 == length))
      }

      @postings.add((word, count, length))
    }

    @until.add_amount(version.until, length)
  }
}

// Reading an article's words takes about as long as reading this many entries of the index.
const entries_per_read = 20

// An article that has a word, and how many times.
pub data Posting { article: ArticleId, occurrences: Length, length: Length }

pub type Articles {
  pub readonly revision: Revision = 0,
  versions: store.Table<VersionKey, Version, store.InMemory, VersionIndexes> = store.Table(),
}

pub Articles is store.Tables

pub fn Articles.new() -> Articles { Articles {} }

// ## Editing

// Adds an article, or replaces its text.
pub fn Articles.put(edit self, article: ArticleId, text: Str) {
  // The article has the new words from now on, and no other article or earlier revision changes.
  claim if old @is_valid() {
    @words_at(article, @revision) == words.words_of(text).join(" ")
  }

  claim if old @is_valid() { @is_valid() and @is_edit_of(old self, article) }

  new_version = version_of(text)
  current = @current_version(article)
  if current is some((_, version)) and version == new_version { return }

  @revision += 1
  if current is some((key, _)) { @end_version(key) }
  @versions.insert((article, @revision), new_version)
}

// Whether `put` would change nothing.
pub fn Articles.has_words_of(self, article: ArticleId, text: Str) -> Bool {
  claim if @is_valid() {
    result == (@words_at(article, @revision) == words.words_of(text).join(" "))
  }

  @current_version(article) is some((_, version)) and version == version_of(text)
}

fn version_of(text: Str) -> Version { Version { words: words.words_of(text).join(" ") } }

// Does nothing if there's no such article.
pub fn Articles.delete(edit self, article: ArticleId) {
  claim if old @is_valid() { @words_at(article, @revision) is none }
  claim if old @is_valid() { @is_valid() and @is_edit_of(old self, article) }

  (key, _) = @current_version(article) else return
  @revision += 1
  @end_version(key)
}

fn Articles.current_version(self, article: ArticleId) -> (VersionKey, Version)? {
  claim if result is some((key, version)) {
    key.0 == article and @versions.row(key) == version and version.until == no_end
  } else if @is_valid() {
    every added: Revision { @versions.row((article, added))?.until != no_end }
  }

  var newest_first = @versions.all().under(article).reversed()
  newest = try newest_first.next()
  version = newest.value()
  prove newest.key().0 == article and @versions.row(newest.key()) == version
  prove every added: Revision {
    if @versions.row((article, added)) is not none { added <= newest.key().1 }
  }

  if version.until == no_end { (newest.key(), version) } else { none }
}

fn Articles.end_version(edit self, key: VersionKey) {
  until = @revision
  if not @versions.update(key, version => { version.until = until }) {
    panic("the version was just found")
  }
}

// ## Reading

// Returns the articles that had this word at that revision, which has to be one that's kept.
pub fn Articles.postings(self, word: Str, revision: Revision) -> List<Posting> {
  // A proof can't follow a walk of an index whose keys come from a loop, so this one is only
  // tested.
  tested claim if @is_valid() { @are_postings(result, word, revision) }

  var postings = List<Posting>()
  @visit_postings(Pattern { word, is_prefix: false }, revision, posting => postings.push(posting))
  postings
}

// Calls `visit` for each of the pattern's words that an article had at that revision.
fn Articles.visit_postings(self, pattern: Pattern, revision: Revision, visit: fn(Posting)) {
  // The index has ended versions too. It's quicker to list those than to read each entry's row,
  // unless there are more of them than entries.
  ended = @versions.all_by(it => it.until).through(revision)
  listed = if ended.count() <= @entry_count(pattern) { some(Set.of(ended.keys())) } else { none }

  entries = @versions.all_by(it => it.postings)
  word = pattern.word
  rows = if pattern.is_prefix { entries.with_prefix(word) } else { entries.under(word) }
  for row in rows {
    (article, added) = row.key()
    if added > revision { continue }
    has_ended = if listed is some(keys) {
      keys.has((article, added))
    } else {
      row.read(version => version.until <= revision)
    }

    (_, occurrences, length) = row.walk_key()
    if not has_ended { visit(Posting { article, occurrences, length }) }
  }
}

// The number of index entries for a pattern's words, over all versions. It doesn't read them.
pub fn Articles.entry_count(self, pattern: Pattern) -> Size {
  entries = @versions.all_by(it => it.postings)
  if pattern.is_prefix {
    entries.with_prefix(pattern.word).count()
  } else {
    entries.under(pattern.word).count()
  }
}

// Returns every article that had a word for any of the patterns at that revision. If it's quicker
// to read all of the articles than those words' index entries, it returns them all.
pub fn Articles.candidates(self, patterns: Set<Pattern>, revision: Revision) -> Set<ArticleId> {
  tested claim if @is_valid() { @are_candidates(result, patterns, revision) }

  if patterns.keys().sum(pattern => @entry_count(pattern)) > entries_per_read * @versions.size() {
    return Set.of(@versions.all().map(row => row.key().0))
  }

  var found = Set<ArticleId>()
  for pattern in patterns {
    @visit_postings(pattern, revision, posting => _ = found.add(posting.article))
  }

  found
}

// Returns the article's words, with a space between them, or none if that revision didn't have it.
pub fn Articles.text_at(self, article: ArticleId, revision: Revision) -> Text? {
  claim if @is_valid() { result == @words_at(article, revision) }

  var newest_first = @versions.all().under(article).through((article, revision)).reversed()
  newest = try newest_first.next()
  version = newest.value()
  prove newest.key().0 == article
    and newest.key().1 <= revision
    and @versions.row(newest.key()) == version
  prove every added: Revision {
    if added <= revision and @versions.row((article, added)) is not none { added <= newest.key().1 }
  }

  prove @sees(article, newest.key().1, revision) == (revision < version.until)
  if revision < version.until { version.words } else { none }
}

// Describes the current revision. It reads one index entry for each word, and the rows of the
// ended versions, whose entries mustn't count.
pub fn Articles.summarize(self) -> Summary {
  claim if succeeds { result.is_well_formed() }

  ended = @versions
    .all_by(it => it.until)
    .before(no_end)
    .map(row => row.read(version => sorted_words(version.words)))
  var word = "", ended_words = Merge()
  for text in ended { ended_words.add(text) }
  var builder =
    Builder(@versions.count_by(it => it.until, no_end), @versions.sum_by(it => it.until, no_end))
  loop {
    var later_words = @versions.all_by(it => it.postings).after(word)
    word = (later_words.next() else return builder.finish()).walk_key().0
    count = @versions.all_by(it => it.postings).under(word).count() - ended_words.pop_all(word)
    if count > 0 { builder.add(word, count) }
  }
}

// ## Old versions

// It counts the current ones too.
pub fn Articles.version_count(self) -> Size { @versions.size() }

// The published revisions are kept, and so are all from the latest of those on, because a summary
// of any of them may be about to be published.
fn is_needed(added: Revision, until: Int, published: [Revision]) -> Bool {
  // No version is given up that an edition can see, or that one made later could.
  claim every revision: Revision {
    is_kept = published.has(revision) or published.all(earlier => earlier < revision)
    if is_kept and added <= revision < until { result }
  }

  published.all(revision => revision < until)
    or published.any(revision => added <= revision < until)
}

pub fn Articles.unneeded_versions(self, published: [Revision]) -> List<VersionKey> {
  var unneeded = List<VersionKey>()
  for row in @versions.all_by(it => it.until).before(no_end) {
    if not is_needed(row.key().1, row.walk_key(), published) { unneeded.push(row.key()) }
  }

  unneeded
}

// The work of removing a version, in rows: its own, and at most one of the index for each word.
pub fn Articles.rows_of(self, key: VersionKey) -> Size {
  length = @versions.read(key, version => version.words.words().count())
    else panic("the key is from these articles")
  1 + length
}

// The work of adding a version, in rows. `rows_of` can count a version's saved words, but this text
// hasn't been split yet, and doing that twice would slow a PUT. So it's only split at white space.
pub fn estimated_rows(text: Str) -> Size { text.words().count() }

// The keys may come from a snapshot, so each is checked again.
pub fn Articles.remove_unneeded(edit self, keys: [VersionKey], published: [Revision]) {
  claim @revision == old @revision and @has_only_removed_unneeded(old self, published)

  // Every published revision reads as it did, and so does any that could still be published.
  claim if old @is_valid() {
    @is_valid() and every revision: Revision {
      if published.has(revision) or published.all(earlier => earlier < revision) {
        @reads_as(old self, revision)
      }
    }
  }

  for key in keys {
    version = @versions.get(key) else continue
    if not is_needed(key.1, version.until, published) { @versions.remove(key) }
  }
}

// Whether a change has left the articles as they were at every revision that's kept.
pub fn Articles.keeps_history_of(self, before: Articles, published: [Revision]) -> Bool {
  @versions.all_changes(before.versions, ((_, added), was, now) => match (was, now) {
    (none, _) => added > before.revision
    (some(removed), none) => not is_needed(added, removed.until, published)
    (some(current), some(ended)) =>
      current == Version { words: ended.words } and ended.until > before.revision
  })
}

// ## What a revision sees

spec fn Articles.sees(self, article: ArticleId, added: Revision, revision: Int) -> Bool {
  @versions.row((article, added)) is some(version) and added <= revision < version.until
}

// The article's words as they were at that revision, or none if there was no such article then.
pub spec fn Articles.words_at(self, article: ArticleId, revision: Int) -> Text? {
  opaque

  claim if result is some(found) {
    any added: Revision {
      @sees(article, added, revision) and @versions.row((article, added))?.words == found
    }
  } else {
    every added: Revision { not @sees(article, added, revision) }
  }

  seen = @versions.entries()
    .first_where(((key, version)) => key.0 == article and key.1 <= revision < version.until)
  if seen is some((_, version)) { version.words } else { none }
}

pub spec fn length_of(text: [u8]) -> Int { text.word_list().size }

pub spec fn occurrences_in(text: [u8], word: [u8]) -> Int { text.word_list().count_of(word) }

// Every article that had the word at that revision is there once, with its true counts.
pub spec fn Articles.are_postings(self, postings: [Posting], word: [u8], revision: Int) -> Bool {
  postings.all_distinct(posting => posting.article)
    and (every posting in postings {
      @words_at(posting.article, revision) is some(text)
        and posting.occurrences == occurrences_in(text, word) > 0
        and posting.length == length_of(text)
    })
    and every article: ArticleId {
      if @words_at(article, revision) is some(text) and occurrences_in(text, word) > 0 {
        any posting in postings { posting.article == article }
      }
    }
}

// No version is from a later revision, and each ends before its article's next one is added. So
// a revision sees at most one version of an article.
pub spec fn Articles.is_valid(self) -> Bool {
  every article: ArticleId {
    every added: Revision {
      if @versions.row((article, added)) is some(version) {
        added <= @revision
          and (version.until == no_end or added < version.until <= @revision)
          and every later: Revision {
            if later > added and @versions.row((article, later)) is not none {
              version.until <= later
            }
          }
      }
    }
  }
}

pub spec fn Articles.reads_as(self, other: Articles, revision: Revision) -> Bool {
  every article: ArticleId {
    @words_at(article, revision) == other.words_at(article, revision)
  }
}

// All that may have changed is this article, in a new revision.
spec fn Articles.is_edit_of(self, before: Articles, edited: ArticleId) -> Bool {
  before.revision <= @revision <= before.revision + 1 and every article: ArticleId {
    every revision: Revision {
      if article != edited or revision <= before.revision {
        @words_at(article, revision) == before.words_at(article, min(revision, before.revision))
      }
    }
  }
}

spec fn Articles.has_only_removed_unneeded(self, before: Articles, published: [Revision]) -> Bool {
  every key: VersionKey {
    @versions.row(key) == before.versions.row(key)
      or (@versions.row(key) is none
        and before.versions.row(key) is some(was)
        and not is_needed(key.1, was.until, published))
  }
}

// What's tested of `postings`. The proofs about searching take it as their condition.
pub spec fn Articles.is_indexed(self) -> Bool {
  every word: Text {
    every revision: Revision {
      if @postings(word, revision) returns found { @are_postings(found, word, revision) }
    }
  }
}

spec fn Articles.are_candidates(
  self,
  found: Set<ArticleId>,
  patterns: Set<Pattern>,
  revision: Int,
) -> Bool {
  every article: ArticleId {
    if @words_at(article, revision) is some(text)
        and any pattern in patterns { pattern.is_among(text.bytes.word_list()) } {
      found.has(article)
    }
  }
}

// What's tested of `candidates`. The proofs about expressions take it as their condition.
pub spec fn Articles.misses_no_candidate(self) -> Bool {
  every patterns: Set<Pattern> {
    every revision: Revision {
      if @candidates(patterns, revision) returns found {
        @are_candidates(found, patterns, revision)
      }
    }
  }
}
