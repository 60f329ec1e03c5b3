// Decides whether there's memory for another article. The store would go on to three quarters of
// the limit, but there PUBLISH can't run, and deleted articles aren't freed without it.
import runtime

// The most versions of articles that this process had before any sweep.
pub shared port Peak = PeakVersions { note, versions }

pub data PeakVersions { most: Size = 0 }

fn PeakVersions.note(edit self, versions: Size) { @most = max(@most, versions) }

fn PeakVersions.versions(self) -> Size { @most }

// Articles may fill half of the limit. A sweep leaves gaps in the index, which new articles can use
// but which still count as memory in use, so as many as it removed may go in until three fifths.
pub fn has_room_for_article(versions: Size) -> Bool {
  limit = runtime.read(:memory_limit) else return true
  used = runtime.read(:memory_long_lived) else return true
  used < if versions < Peak.versions() { limit / 5 * 3 } else { limit / 2 }
}
