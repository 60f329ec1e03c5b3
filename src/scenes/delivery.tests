// Delivering this shard's summaries to its peers.
import net
import server/scenarios { checkpoint, listen_at, wait, write_bytes }
import ./helpers { coordinator, editor, send, token_of, with_shard }

with scenarios

// The test plays a peer at each of two ports.
fn with_peers(scenario: fn()) {
  flags = "--peer 127.0.0.1:9001 --peer 127.0.0.1:9002"
  with_shard(more_settings: "{flags} SHARD_TOKEN={token_of("here")}", scenario)
}

// Waits for the shard to call, and lets it sign in.
fn answer_call(connection: Str, port: net.Port) {
  listen_at(connection, port)
  expect write_bytes(connection, "", 31s).bytes() == "AUTH peer {token_of("here")}\n"
  expect send(connection, "OK here") == "SHARDS"
}

test "a peer that was down gets just the newest summary, though another peer never answers" {
  with_peers(() => {
    listen_at("silent", 9001)
    since = checkpoint()
    expect editor("PUT 1 aspirin") == "OK 1" and coordinator("PUBLISH") == "OK here:1"
    expect editor("PUT 2 Aspirin, μ") == "OK 2" and coordinator("PUBLISH") == "OK here:2"
    wait(5s)

    answer_call("north", 9002)
    expect send("north", "OK 0") == "SUMMARY 2 2 3\naspirin 2\nμ 1\nEND"
    expect since.was_logged("can't deliver") and not since.was_logged(token_of("here"))
  })
}

test "a summary isn't sent to a peer that has it, but is sent again if the peer loses it" {
  with_peers(() => {
    expect coordinator("PUBLISH") == "OK here:0"
    answer_call("north", 9001)
    reply = write_bytes("north", "{coordinator("SHARDS")}\n", 1s)
    expect reply.bytes() == "" and reply.is_closed()

    answer_call("north", 9001)
    expect send("north", "OK 0") == "SUMMARY 0 0 0\nEND"
  })
}

test "a delivery that's refused, or gets a senseless reply, is soon tried again" {
  with_peers(() => {
    expect coordinator("PUBLISH") == "OK here:0"
    answer_call("north", 9001)
    if each(true, false) { expect send("north", "OK 0") == "SUMMARY 0 0 0\nEND" }
    expect write_bytes("north", "ERR down\n", 100ms).is_closed()

    listen_at("again", 9001)
    expect write_bytes("again", "", 2s).bytes().starts_with("AUTH")
  })
}

test "nothing is sent to a peer that takes this shard for another" {
  with_peers(() => {
    listen_at("north", 9001)
    expect coordinator("PUBLISH") == "OK here:0"
    expect write_bytes("north", "", 1s).bytes().starts_with("AUTH")
    reply = write_bytes("north", "OK south\n", 1s)
    expect reply.bytes() == "" and reply.is_closed()
  })
}
