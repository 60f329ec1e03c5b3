// Decides whether there's memory for another article. The store would go on to three quarters of
// the limit, but there PUBLISH can't run, and deleted articles aren't freed without it. The rest of
// the way is for a summary and its copies, and for the gaps that restarts and sweeps leave.
import runtime
import ./snapshots

// These are percentages of the memory limit. The first is where a shard is full.
const fill_percent = 45
const refill_percent = 52
const promise_percent = 60

// About what a snapshot keeps for each row of the index that's changed after it was taken.
const page_size = 1 << 10

pub shared port Sweeps = SweptVersions { note, ceiling }

// `peak` is the most versions of articles that this process had before any sweep. `promised` is how
// many it has once a third of the swept ones have been replaced.
pub data SweptVersions { peak: Size = 0, promised: Int = 0 }

fn SweptVersions.note(edit self, versions: Size, removed: Size) {
  @peak = max(@peak, versions)
  @promised = max(@promised, versions) - removed + removed.ceil_div(3)
}

// The percentage of the limit up to which a shard with so many versions takes another. A sweep
// leaves gaps in the index, which new articles can use but which still count as memory in use. A
// third as many as it removed take less than it really freed, so they don't use up PUBLISH's room.
fn SweptVersions.ceiling(self, versions: Size) -> Int {
  if versions < @promised {
    promise_percent
  } else if versions < @peak {
    refill_percent
  } else {
    fill_percent
  }
}

fn is_used_up_to(percent: Int) -> Bool {
  limit = runtime.read(:memory_limit) else return false
  used = runtime.read(:memory_long_lived) else return false
  used >= limit / 100 * percent
}

pub fn has_room_for_article(versions: Size) -> Bool { not is_used_up_to(Sweeps.ceiling(versions)) }

// Call it before a change to so many rows of the index. Once the shard is full, it waits for long
// reads, so that they keep only about a hundredth of the limit. They could keep the whole index.
pub fn wait_to_change_index(rows: Size) {
  if is_used_up_to(fill_percent) and runtime.read(:memory_limit) is some(limit) {
    snapshots.wait_to_change(rows, max_lag: limit / 100 / page_size)
  }
}

test "a third of the swept versions are promised a place, and the rest may get one" {
  var swept = SweptVersions {}
  expect swept.ceiling(0) == 45

  swept.note(1000, removed: 300)
  expect [799, 800, 999, 1000].map(versions => swept.ceiling(versions)) == [60, 52, 52, 45]

  // A later sweep adds to what's left of the promise, even if it removes just one.
  swept.note(700, removed: 1)
  expect [799, 800].map(versions => swept.ceiling(versions)) == [60, 52]
  swept.note(900, removed: 1)
  expect [899, 900].map(versions => swept.ceiling(versions)) == [60, 52]
}
