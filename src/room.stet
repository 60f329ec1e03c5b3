// Decides whether there's memory for another article. The store would go on to three quarters of
// the limit, but there PUBLISH can't run, and deleted articles aren't freed without it.
import runtime
import ./snapshots

// The most versions of articles that this process had before any sweep.
pub shared port Peak = PeakVersions { note, versions }

pub data PeakVersions { most: Size = 0 }

fn PeakVersions.note(edit self, versions: Size) { @most = max(@most, versions) }

fn PeakVersions.versions(self) -> Size { @most }

// Articles may fill half of the limit. A sweep leaves gaps in the index, which new articles can use
// but which still count as memory in use, so as many as it removed may go in until three fifths.
pub fn has_room_for_article(versions: Size) -> Bool {
  limit = runtime.read(:memory_limit) else return true
  used = runtime.read(:memory_long_lived) else return true
  used < if versions < Peak.versions() { limit / 5 * 3 } else { limit / 2 }
}

// About what a snapshot keeps for each row of the index that's changed after it was taken.
const page_size = 1 << 10

// Call it before a change to so many rows of the index. Once the shard is full, it waits for long
// reads, so that they keep only about a hundredth of the limit. They could keep the whole index.
pub fn wait_to_change_index(rows: Size) {
  limit = runtime.read(:memory_limit) else return
  used = runtime.read(:memory_long_lived) else return
  if used >= limit / 2 {
    snapshots.wait_to_change(rows, max_lag: limit / 100 / page_size)
  }
}
