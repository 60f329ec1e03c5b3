// Signing in, what each role may ask for, and when a connection is closed.
import server/scenarios { write_bytes }
import ./helpers { ask, coordinator, edition, editor, found, send, token_of, with_shard }

with scenarios

test "a connection is closed unless it begins with a role and one of that role's tokens" {
  with_shard(() => {
    first_line = each(
      "PUT 7 aspirin",
      "AUTH editor",
      "AUTH editor {token_of("nobody")}",
      "AUTH editor {token_of("cora")}",
      "AUTH owner {token_of("ed")}",
    )
    reply = write_bytes("stranger", "{first_line}\nPUT 7 aspirin\n", 10s)
    expect reply.bytes() == "ERR sign_in\n" and reply.is_closed()
    expect editor("PUT 8 aspirin") == "OK 1"
  })
}

test "a token works only for its own role" {
  with_shard(() => {
    holders = [("editor", "ed"), ("coordinator", "cora"), ("peer", "north")]
    (role, holder) = holders[each(0..3)]
    (_, name) = holders[each(0..3)]
    expect send("caller", "AUTH {role} {token_of(name)}")
      == if name == holder { "OK {name}" } else { "ERR sign_in" }
  })
}

test "each request is refused to the roles that it isn't for" {
  with_shard(() => {
    requests = [
      ("editor", "PUT 7 aspirin"),
      ("editor", "DELETE 7"),
      ("peer", "SUMMARY 1 0 0\nEND"),
      ("coordinator", "PUBLISH"),
      ("coordinator", "FORGET south"),
      ("coordinator", "EDITION e here:0"),
      ("coordinator", "EDITIONS"),
      ("coordinator", "DROP e"),
      ("coordinator", "SEARCH e 1 - aspirin"),
      ("coordinator", "FIND e 1 - aspirin"),
      ("coordinator", "COUNT e aspirin"),
      ("peer coordinator", "SHARDS"),
    ]

    for (role, name) in [("editor", "ed"), ("coordinator", "cora"), ("peer", "north")] {
      for (allowed, request) in requests {
        expect (ask(role, name, request) == "ERR forbidden") == not allowed.contains(role)
      }
    }
  })
}

test "a bad line closes the connection, and the lines after it aren't run" {
  with_shard(() => {
    (line, refusal) = each(("HELLO", "syntax"), ("PUT 7 {"a".repeat(64 << 10)}", "too_long"))
    expect send("first", "AUTH editor {token_of("ed")}") == "OK ed"
    reply = write_bytes("first", "{line}\nPUT 7 aspirin\n", 10s)
    expect reply.bytes() == "ERR {refusal}\n" and reply.is_closed()
    expect editor("PUT 8 aspirin") == "OK 1"
  })
}

test "a line break in an abstract ends the request, so only its first line is saved" {
  with_shard(name: "a", () => {
    expect send("ed", "AUTH editor {token_of("ed")}") == "OK ed"
    reply =
      write_bytes("ed", "PUT 1 BACKGROUND: aspirin.\nRESULTS: bleeding.\nPUT 2 warfarin\n", 10s)
    expect reply.bytes() == "OK 1\nERR syntax\n" and reply.is_closed()

    expect coordinator("PUBLISH") == "OK a:1"
    _ = edition("e a:1")
    expect found("e", "aspirin") == "1=287682072"
    expect found("e", "bleeding") == "" and found("e", "warfarin") == ""
  })
}

test "a line may end with CR LF, but a reply's lines end with LF alone" {
  with_shard(name: "a", () => {
    expect send_crlf("ed", "AUTH editor {token_of("ed")}\nPUT 1 aspirin") == "OK ed\nOK 1\n"
    expect send_crlf("p", "AUTH peer {token_of("p")}") == "OK p\n"
    expect send_crlf("p", "SUMMARY 1 2 2\naspirin 1\nwarfarin 1\nEND") == "OK\n"
    expect send_crlf("cora", "AUTH coordinator {token_of("cora")}\nPUBLISH") == "OK cora\nOK a:1\n"

    made = send_crlf("cora", "EDITION e a:1 p:1")
    fingerprint = edition("e a:1 p:1")
    expect made == "OK {fingerprint}\n"
    for request in ["SEARCH e 9 - aspirin", "FIND e 9 - aspir*"] {
      expect send_crlf("cora", request) == "OK 1 {fingerprint} - -\n1 470003629\n"
    }

    expect send_crlf("cora", "COUNT e aspir*") == "OK {fingerprint} 1\n"
  })
}

// Ends every line with CR LF, and returns the reply exactly as it came.
fn send_crlf(connection: Str, lines: Str) -> Text {
  write_bytes(connection, "{lines}\n".replace("\n", "\r\n"), 10s).bytes().utf8_lossy()
}

test "one edition too many leaves the connection open, but another role's request closes it" {
  with_shard(name: "a", () => {
    expect send("cora", "AUTH coordinator {token_of("cora")}\nPUBLISH") == "OK cora\nOK a:0"
    made = send("cora", "EDITION e1 a:0")
    expect made.starts_with("OK ")
    for number in 2..=100 { expect send("cora", "EDITION e{number} a:0") == made }
    expect send("cora", "EDITION extra a:0") == "ERR too_many"
    expect send("cora", "EDITION e1 a:0\nDROP e1\nEDITION extra a:0") == "{made}\nOK\n{made}"

    reply = write_bytes("cora", "PUT 1 aspirin\nDROP e2\n", 10s)
    expect reply.bytes() == "ERR forbidden\n" and reply.is_closed()
    listed = coordinator("EDITIONS")
    expect listed.starts_with("OK 100\n") and listed.lines().size == 101
  })
}

test "an unfinished request is dropped after two minutes, and an idle connection after five" {
  with_shard(name: "a", () => {
    began = Clock.monotonic()
    expect send("ed", "AUTH editor {token_of("ed")}") == "OK ed"
    expect send("cora", "AUTH coordinator {token_of("cora")}") == "OK cora"
    for (connection, sent, limit) in [("ed", "PUT 1 aspirin", 2m), ("cora", "", 5m)] {
      reply = write_bytes(connection, sent, 6m)
      expect reply.bytes() == "" and reply.is_closed()
      expect (Clock.monotonic() - began).seconds() == limit.seconds()
    }

    expect coordinator("PUBLISH") == "OK a:0"
  })
}
