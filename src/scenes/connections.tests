// Signing in, what each role may ask for, and when a connection is closed.
import server/scenarios { write_bytes }
import ./helpers { ask, editor, send, token_of, with_shard }

with scenarios

test "a connection is closed unless it begins with a role and one of that role's tokens" {
  with_shard(() => {
    first_line = each(
      "PUT 7 aspirin",
      "AUTH editor",
      "AUTH editor {token_of("nobody")}",
      "AUTH editor {token_of("cora")}",
      "AUTH owner {token_of("ed")}",
    )
    reply = write_bytes("stranger", "{first_line}\nPUT 7 aspirin\n", 10s)
    expect reply.bytes() == "ERR sign_in\n" and reply.is_closed()
    expect editor("PUT 8 aspirin") == "OK 1"
  })
}

test "a token works only for its own role" {
  with_shard(() => {
    holders = [("editor", "ed"), ("coordinator", "cora"), ("peer", "north")]
    (role, holder) = holders[each(0..3)]
    (_, name) = holders[each(0..3)]
    expect send("caller", "AUTH {role} {token_of(name)}")
      == if name == holder { "OK {name}" } else { "ERR sign_in" }
  })
}

test "each request is refused to the roles that it isn't for" {
  with_shard(() => {
    requests = [
      ("editor", "PUT 7 aspirin"),
      ("editor", "DELETE 7"),
      ("peer", "SUMMARY 1 0 0\nEND"),
      ("coordinator", "PUBLISH"),
      ("coordinator", "FORGET south"),
      ("coordinator", "EDITION e here:0"),
      ("coordinator", "EDITIONS"),
      ("coordinator", "DROP e"),
      ("coordinator", "SEARCH e 1 - aspirin"),
      ("coordinator", "FIND e 1 - aspirin"),
      ("coordinator", "COUNT e aspirin"),
      ("peer coordinator", "SHARDS"),
    ]

    for (role, name) in [("editor", "ed"), ("coordinator", "cora"), ("peer", "north")] {
      for (allowed, request) in requests {
        expect (ask(role, name, request) == "ERR forbidden") == not allowed.contains(role)
      }
    }
  })
}

test "a bad line closes the connection, and the lines after it aren't run" {
  with_shard(() => {
    (line, refusal) = each(("HELLO", "syntax"), ("PUT 7 {"a".repeat(64 << 10)}", "too_long"))
    expect send("first", "AUTH editor {token_of("ed")}") == "OK ed"
    reply = write_bytes("first", "{line}\nPUT 7 aspirin\n", 10s)
    expect reply.bytes() == "ERR {refusal}\n" and reply.is_closed()
    expect editor("PUT 8 aspirin") == "OK 1"
  })
}
