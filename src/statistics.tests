test "there's room for a hundred editions" {
  var statistics = Statistics()
  for i in 0..100 { expect statistics.make_edition("e{i}", []) succeeds }
  expect statistics.make_edition("extra", []) fails :too_many
  expect statistics.make_edition("e0", []) succeeds
  statistics.drop_edition("e0")
  expect statistics.make_edition("extra", []) succeeds
}
