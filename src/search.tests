import ./state { named_state }
import ./summary { Builder }

fn peer_source(at: Int) -> Source { Source { shard: "peer{at.zero_pad(3)}", number: 1 } }

test "an edition can have 256 shards, each with the largest counts" {
  var state = named_state("here")
  state.articles.put(7, "aspirin")
  own = state.publish(Source { shard: "here", number: 1 }, Frozen.of(state.articles.summarize()))

  var builder = Builder(10_000_000_000, 100_000_000_000_000)
  builder.add("warfarin", 10_000_000_000)
  largest = Frozen.of(builder.finish())
  peers = List.filled_by(255, at => peer_source(at))
  for source in peers { state.receive(source, largest) }
  _ = state.statistics.make_edition("e", [own] + peers)

  // ln((255e10 + 2) / 1.5) * 2.2 / (1 + 1.2 * (0.25 + 0.75 / 10,000))
  page =
    answer(state, Query { edition: "e", size: 1, position: none, text: "aspirin warfarin" }).page
  expect page.matches.size == 1 and (page.matches[0].score - 47_654_876_668).abs() < 4
}
