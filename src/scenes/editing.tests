// PUT and DELETE.
import runtime
import server/scenarios { power_loss, set_disk_fault, start, stored_rows }
import ./helpers { coordinator, editor, shards, with_shard }

with scenarios

test "each edit makes a revision, which survives a power failure" {
  with_shard(() => {
    expect editor("PUT 7 aspirin") == "OK 1"
    expect editor("PUT 7 aspirin") == "OK 1"
    expect editor("PUT 7 warfarin") == "OK 2"

    power_loss()
    start([])
    expect editor("PUT 7 warfarin") == "OK 2"
    expect editor("PUT 8 warfarin") == "OK 3"
    expect editor("DELETE 7") == "OK 4"
    expect editor("DELETE 7") == "OK 4"
  })
}

test "whatever fails, a confirmed edit is kept, and one that's sent again isn't made twice" {
  with_shard(() => {
    expect editor("PUT 7 aspirin") == "OK 1"
    (request, summary) = each(
      ("PUT 8 warfarin dose", "here:2 2 3"),
      ("PUT 7 warfarin dose", "here:2 1 2"),
      ("DELETE 7", "here:2 0 0"),
    )
    reply = simulate(() => editor(request))
    published = coordinator("PUBLISH")
    expect published == "OK here:2" or (published == "OK here:1" and reply != "OK 2")

    expect editor(request) == "OK 2" and coordinator("PUBLISH") == "OK here:2"
    expect shards() == [summary]
  })
}

test "an edit that can't be saved isn't confirmed" {
  with_shard(() => {
    set_disk_fault(:full)
    expect editor("PUT 7 aspirin") == "ERR full"
    set_disk_fault(:ok)
    expect editor("PUT 8 aspirin") == "OK 1"
  })
}

type Drug = aspirin | warfarin
type Abstract = List<Drug> where it.size <= 2
type Abstracts = List<Abstract> where it.size <= 4

fn text_of(drugs: Abstract, separator: Str) -> Text { drugs.map(drug => drug.name).join(separator) }

test "a full shard confirms a PUT just when the article already has those words" (
  held: Abstracts,
  sent: Abstracts,
) {
  with_shard(() => {
    for at, text in held {
      expect editor("PUT {at + 1} {text_of(text, " ")}.") == "OK {at + 1}"
    }

    runtime.simulate_memory_shortage(true)
    for at, text in sent {
      reply = editor("PUT {at + 1} {text_of(text, ", ").upper_ascii()}.")
      expect reply == if held.get(at) == text { "OK {held.size}" } else { "ERR full" }
    }

    expect stored_rows("articles.versions").size == held.size
  })
}
