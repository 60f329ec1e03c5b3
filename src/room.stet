// The rules for a shard that's short of memory. The store would take articles up to three quarters
// of the limit, but there PUBLISH can't run, and deleted articles aren't freed without it. So a
// shard is full well before that. The rest of the way is for a summary and its copies, and for the
// gaps that restarts and sweeps leave.
//
// New articles can use a sweep's gaps, but the gaps still count as in use, so a full shard may stay
// full after a sweep. It's therefore allowed more memory while it replaces the swept versions.
import runtime
import ./snapshots

// ## How much memory may be in use

// A shard is full once this much is in use, which is 45% of its limit.
fn full_mark(limit: Int) -> Int { limit / 20 * 9 }

// It takes no article at all from here, which is 60%.
fn refill_mark(limit: Int) -> Int { limit / 5 * 3 }

// Under a small limit, the program's code and its summary take a larger share.
const small_limit_reserve = 5 << 20

// Where the next version of an article would go.
type Space =
  | new_memory  // The shard has never held so many versions.
  | likely_gap  // It has, but the gaps that sweeps left may have been used up.
  | sure_gap    // So few have been replaced that gaps are left, and PUBLISH's room isn't touched.

// The memory in use at which that version is refused.
table ceiling(space: Space, limit: Int) -> Int {
  :new_memory | _ => full_mark(limit)
  :likely_gap | _ => max(refill_mark(limit) - small_limit_reserve, full_mark(limit))
  :sure_gap   | _ => refill_mark(limit)
}

// ## What sweeps have freed

pub shared port Sweeps = SweptVersions { record, space_for_next }

// Until the shard holds `sure_until` versions, the next has a sure gap, and until `likely_until`,
// a likely one. Neither is saved, since the gaps are in this process's memory.
pub data SweptVersions { sure_until: Int = 0, likely_until: Size = 0 }

// Call it as a sweep sets out to remove some of the versions that are `held`. A third as many as it
// removes take less memory than it frees, so they're added to the sure gaps that were left.
fn SweptVersions.record(edit self, held: Size, removed: Size) {
  @sure_until = max(@sure_until, held) - removed + removed.ceil_div(3)
  @likely_until = max(@likely_until, held)
}

fn SweptVersions.space_for_next(self, held: Size) -> Space {
  if held < @sure_until { return :sure_gap }
  if held < @likely_until { :likely_gap } else { :new_memory }
}

// ## The rules

data Memory { used: Int, limit: Int }

// It's none if the process has no limit.
fn read_memory() -> Memory? {
  Memory { limit: try runtime.read(:memory_limit), used: try runtime.read(:memory_long_lived) }
}

fn Memory.is_full(self) -> Bool { @used >= full_mark(@limit) }

// Whether a shard that holds so many versions of articles may take one more.
pub fn has_room_for_version(held: Size) -> Bool {
  space = Sweeps.space_for_next(held)
  memory = read_memory() else return true
  memory.used < ceiling(space, memory.limit)
}

// About what a snapshot keeps for each row of the index that's changed after it was taken.
const bytes_kept_per_row = 1 << 10

// Call it before a change to so many rows of the index. Once the shard is full, it waits for long
// reads, so that they keep only about a hundredth of the limit. They could keep the whole index.
pub fn wait_to_change_index(rows: Size) {
  if read_memory() is some(memory) and memory.is_full() {
    snapshots.wait_to_change(rows, max_lag: memory.limit / 100 / bytes_kept_per_row)
  }
}

test "the ceilings are 45%, 60% less the reserve, and 60%, and none is under the first" {
  expect Space.all.map(space => ceiling(space, 100 << 20)) == [45 << 20, 55 << 20, 60 << 20]
  expect ceiling(:likely_gap, 20 << 20) == 9 << 20
}

test "a third of the swept versions leave a sure gap, and the rest a likely one" {
  var swept = SweptVersions {}
  expect swept.space_for_next(0) == :new_memory

  swept.record(1000, removed: 300)
  expect [799, 800, 999, 1000].map(held => swept.space_for_next(held))
    == [:sure_gap, :likely_gap, :likely_gap, :new_memory]

  // A later sweep adds to the sure gaps that are left, even if it removes just one.
  swept.record(700, removed: 1)
  expect [799, 800].map(held => swept.space_for_next(held)) == [:sure_gap, :likely_gap]
  swept.record(900, removed: 1)
  expect [899, 900].map(held => swept.space_for_next(held)) == [:sure_gap, :likely_gap]
}
