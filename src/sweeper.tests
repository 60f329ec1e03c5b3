// From an empty article to one that's too long for a batch.
type WordCount = Int where 0 <= it <= 2_250
type WordCounts = List<WordCount> where it.size <= 6

test "every version is in one batch, which has as many as fit" (lengths: WordCounts) {
  var held = Articles(), keys = List<VersionKey>()
  for at, length in lengths {
    held.put(at + 1, "a ".repeat(length))
    keys.push((at + 1, held.revision))
  }

  batches = in_batches(held, keys)
  expect batches.flatten() == keys
  for at, batch in batches {
    rows = batch.sum(key => 1 + lengths[key.0 - 1])
    expect batch.size == 1 or 0 < rows <= 2_000
    if batches.get(at + 1) is some(next) { expect rows + 1 + lengths[next[0].0 - 1] > 2_000 }
  }
}
