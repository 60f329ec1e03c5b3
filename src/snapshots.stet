// Keeps track of the snapshots that long reads hold. While one is held, a change to the index
// copies each page that it touches, and that memory still counts as in use once it's been freed.
import cores
import tasks
import ./state { database, State }

const released = tasks.Notify.new()

pub shared port Snapshots = HeldSnapshots { hold, release, add_rows, oldest }

// `rows` counts the rows of the index that changes have set out to add or remove. For each
// snapshot's id, `held` has that count from when it was taken.
pub data HeldSnapshots { rows: Int = 0, last_id: Int = 0, held: Map<Int, Int> = Map() }

// It's released even if its task is stopped.
unique type Hold { id: Int } cleanup Snapshots.release(id)

fn HeldSnapshots.hold(edit self) -> Hold {
  @last_id += 1
  @held[@last_id] = @rows
  Hold { id: @last_id }
}

fn HeldSnapshots.release(edit self, id: Int) {
  @held.swap_remove(id)
  released.wake_all()
}

fn HeldSnapshots.add_rows(edit self, rows: Size) -> Int {
  @rows += rows
  @rows
}

fn HeldSnapshots.oldest(self) -> Int? { @held.values().min() }

// Runs `work` on the saved state, while other requests are served. It's none if that's canceled.
pub inline fn read<T: Copy + Owned, E: Copy>(work: pure fn(State) -> T fails E) -> T? {
  _hold = Snapshots.hold()
  snapshot = database.state()
  cores.compute(() => work(snapshot))
}

// Call it before a change to so many rows of the index. It waits for the snapshots that would be
// over `max_lag` rows behind, but never for one that's taken meanwhile.
pub fn wait_to_change(rows: Size, max_lag: Size) {
  now = Snapshots.add_rows(rows)
  _ = released.wait_until(forever, () => now - (Snapshots.oldest() else now) <= max_lag)
}
