with Snapshots = HeldSnapshots {}

// Holds a snapshot between those times.
fn hold_between(start: Duration, end: Duration) {
  _ = tasks.sleep(start)
  _hold = Snapshots.hold()
  _ = tasks.sleep(end - start)
}

// Sets out to change so many rows at that time, and returns the second at which it may.
fn change_at(start: Duration, rows: Size) -> Int {
  began = Clock.monotonic()
  _ = tasks.sleep(start)
  wait_to_change(rows, max_lag: 100)
  (Clock.monotonic() - began).seconds()
}

test "a change waits only for the earlier snapshots that it would leave too far behind" {
  (_, _, times) = tasks.all(
    () => hold_between(1s, 10s),
    () => hold_between(5s, 20s),
    () => tasks.map(
      [(0, 500), (2, 60), (3, 40), (4, 1), (6, 100), (7, 1), (21, 500)],
      ((at, rows)) => { change_at(1s * at, rows) },
    ),
  )

  expect times == [0, 2, 3, 10, 10, 20, 21]
}
