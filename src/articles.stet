// This shard's own articles. Each edit makes a new revision, and an article's earlier versions are
// kept, so that the articles can be read as they were at an earlier revision.
import server/store

// The numbers in the protocol stop here, so that a client can hold them in a double.
pub const max_number = (1 << 53) - 1

pub type ArticleId = Int where 1 <= it <= max_number

// The number of edits that have been made.
pub type Revision = Int where 0 <= it <= max_number

// The `until` of a version that hasn't been replaced or deleted. It's after every revision.
const no_end = max_number + 1

// The article, and the revision that added this version of it.
pub type VersionKey = (ArticleId, Revision)

// `until` is the first revision that doesn't have this version.
data Version { text: Text, until: Int = no_end }

pub type Articles {
  pub readonly revision: Revision = 0,
  versions: store.Table<VersionKey, Version> = store.Table(),
}

pub Articles is store.Tables

pub fn Articles.new() -> Articles { Articles {} }

// Adds an article, or replaces its text.
pub fn Articles.put(edit self, article: ArticleId, text: Str) {
  current = @current_version(article)
  if current is some((_, version)) and version.text == text { return }

  @revision += 1
  if current is some((key, _)) { @end_version(key) }
  @versions.insert((article, @revision), Version { text })
}

fn Articles.current_version(self, article: ArticleId) -> (VersionKey, Version)? {
  var newest_first = @versions.all().under(article).reversed()
  newest = try newest_first.next()
  version = newest.value()
  if version.until == no_end { (newest.key(), version) } else { none }
}

fn Articles.end_version(edit self, key: VersionKey) {
  until = @revision
  if not @versions.update(key, version => { version.until = until }) {
    panic("the version was just found")
  }
}
