// For tests that break the rule on editions.
pub fn remove_summary(edit statistics: Statistics, source: Source) {
  statistics.summaries.remove(source.key())
}

test "there's room for a hundred editions" {
  var statistics = Statistics()
  for i in 0..100 { expect statistics.make_edition("e{i}", []) succeeds }
  expect statistics.make_edition("extra", []) fails :too_many
  expect statistics.make_edition("e0", []) succeeds
  statistics.drop_edition("e0")
  expect statistics.make_edition("extra", []) succeeds
}

test "the rule on editions refuses a change to anything that one is made of" {
  source = Source { shard: "north", number: 1 }
  var before = Statistics()
  before.accept(source, Frozen.of(summary.Builder(1, 0).finish()))
  _ = before.make_edition("e", [source])

  var after = copy before
  expect after.keeps_editions_of(before)
  match each(0..3) {
    0 => after.summaries.remove(source.key())
    1 => after.summaries.put(source.key(), Frozen.of(summary.Builder(2, 0).finish()))
    else => after.editions.put("e", Edition { sources: [], fingerprint: "" })
  }

  expect not after.keeps_editions_of(before)
}
