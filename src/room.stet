// Decides whether there's memory for another article. The store would go on to three quarters of
// the limit, but there PUBLISH can't run, and deleted articles aren't freed without it. The rest of
// the way is for a summary and its copies, and for the gaps that restarts and sweeps leave.
import runtime
import ./snapshots

// Under a small limit, the program's code and its summary take a larger share.
const small_limit_reserve = 5 << 20

// What a new version would be: more than the shard has had, or in place of one that was swept.
type Place = extra | vacant | promised

// The memory in use at which a version is refused. A sweep leaves gaps in the index, which new
// articles can use but which still count as in use. The promised ones take less than it really
// freed, so they don't use up PUBLISH's room.
table ceiling(place: Place, limit: Int) -> Int {
  :extra    | _ => limit / 20 * 9
  :vacant   | _ => max(limit / 5 * 3 - small_limit_reserve, limit / 20 * 9)
  :promised | _ => limit / 5 * 3
}

// About what a snapshot keeps for each row of the index that's changed after it was taken.
const page_size = 1 << 10

pub shared port Sweeps = SweptVersions { note, place_after }

// `peak` is the most versions of articles that this process had before any sweep. `promised` is how
// many it has once a third of the swept ones have been replaced.
pub data SweptVersions { peak: Size = 0, promised: Int = 0 }

fn SweptVersions.note(edit self, versions: Size, removed: Size) {
  @peak = max(@peak, versions)
  @promised = max(@promised, versions) - removed + removed.ceil_div(3)
}

fn SweptVersions.place_after(self, versions: Size) -> Place {
  if versions < @promised { :promised } else if versions < @peak { :vacant } else { :extra }
}

fn has_room_in(place: Place) -> Bool {
  limit = runtime.read(:memory_limit) else return true
  used = runtime.read(:memory_long_lived) else return true
  used < ceiling(place, limit)
}

pub fn has_room_for_article(versions: Size) -> Bool { has_room_in(Sweeps.place_after(versions)) }

// Call it before a change to so many rows of the index. Once the shard is full, it waits for long
// reads, so that they keep only about a hundredth of the limit. They could keep the whole index.
pub fn wait_to_change_index(rows: Size) {
  if not has_room_in(:extra) and runtime.read(:memory_limit) is some(limit) {
    snapshots.wait_to_change(rows, max_lag: limit / 100 / page_size)
  }
}

test "a third of the swept versions are promised a place, and the rest may get one" {
  var swept = SweptVersions {}
  expect swept.place_after(0) == :extra

  swept.note(1000, removed: 300)
  expect [799, 800, 999, 1000].map(versions => swept.place_after(versions))
    == [:promised, :vacant, :vacant, :extra]

  // A later sweep adds to what's left of the promise, even if it removes just one.
  swept.note(700, removed: 1)
  expect [799, 800].map(versions => swept.place_after(versions)) == [:promised, :vacant]
  swept.note(900, removed: 1)
  expect [899, 900].map(versions => swept.place_after(versions)) == [:promised, :vacant]
}
