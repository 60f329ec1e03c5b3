// These tests run the real main on a simulated network, disk and clock.
import server/scenarios { power_loss, set_disk_fault, start, write_bytes }

with scenarios

fn with_shard(scenario: fn()) {
  scenarios.run(main, settings: ["--listen", "127.0.0.1:8090", "--data", "data"], scenario)
}

// Sends a request on the named connection, which stays open. Returns the reply, which is empty if
// there wasn't one.
fn send(connection: Str, request: Str) -> Text {
  write_bytes(connection, "{request}\n", 10s).bytes().utf8_lossy().trim_end()
}

// ## Articles

test "each edit makes a revision, which survives a power failure" {
  with_shard(() => {
    expect send("before", "PUT 7 aspirin") == "OK 1"
    expect send("before", "PUT 7 aspirin") == "OK 1"
    expect send("before", "PUT 7 warfarin") == "OK 2"

    power_loss()
    start([])
    expect send("after", "PUT 7 warfarin") == "OK 2"
    expect send("after", "PUT 8 warfarin") == "OK 3"
  })
}

test "an edit that can't be saved isn't confirmed" {
  with_shard(() => {
    set_disk_fault(:full)
    expect send("first", "PUT 7 aspirin") == "ERR full"
    set_disk_fault(:ok)
    expect send("second", "PUT 8 aspirin") == "OK 1"
  })
}

test "a bad line closes the connection, and the lines after it aren't run" {
  with_shard(() => {
    (line, refusal) = each(("HELLO", "syntax"), ("PUT 7 {"a".repeat(64 << 10)}", "too_long"))
    reply = write_bytes("first", "{line}\nPUT 7 aspirin\n", 10s)
    expect reply.bytes() == "ERR {refusal}\n" and reply.is_closed()
    expect send("second", "PUT 8 aspirin") == "OK 1"
  })
}
