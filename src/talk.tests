// A scene's process has no memory limit, so these give each connection one.
import sim
import tasks
import server/rules
import server/saved_state
import server/scenarios { stored_rows, write_bytes }
import ./room { Sweeps, SweptVersions }
import ./state { database }

with scenarios

const sign_in = "AUTH editor the-secret-token-of-ed\n"

fn serve_within(memory: Int, has_huge_replies: Bool) {
  tokens = access.tokens_from_env()
  with saved_state.Store = database.open_in("data"), Sweeps = SweptVersions {} {
    database.change(rules.no_caller(), (state, _) => state.set_name("here"))
    _ = listener.serve(
      "127.0.0.1",
      8090,
      listener.Options { ..options, limits: tasks.Limits { memory } },
      _ => {},
      connection => if has_huge_replies {
        run_out_before_replying(edit connection, tokens)
      } else {
        handle_connection(edit connection, tokens)
      },
      send_goodbye,
    )
  }
}

fn with_limit(memory: Int, has_huge_replies: Bool, scenario: fn()) {
  settings = [
    "EDITOR_TOKENS=ed:the-secret-token-of-ed",
    "COORDINATOR_TOKENS=cora:the-secret-token-of-cora",
    "PEER_TOKENS=north:the-secret-token-of-north",
  ]

  scenarios.run(
    () => {
      serve_within(memory, has_huge_replies)
      0
    } catch _ {
      1
    },
    settings: settings,
    scenario,
  )
}

test "a request that runs out of memory changes nothing, and those before it keep their replies" {
  sim.allow_panics(1)
  with_limit(each(100, 400, 1600) << 10, has_huge_replies: false, () => {
    long_text = List.filled_by(8000, at => "w{at}").join(" ")
    reply = write_bytes("editor", "{sign_in}PUT 1 aspirin\nPUT 2 {long_text}\nPUT 3 dose\n", 10s)
    expect reply.bytes() == "OK ed\nOK 1\nERR full\n" and reply.is_closed()
    expect stored_rows("articles.versions").size == 1
  })
}

// Carries out one request, and then builds a reply that's too large.
fn run_out_before_replying(edit connection: listener.Connection, tokens: access.Tokens) {
  first_line = connection.read_line(max_sign_in_size)
  caller = access.sign_in(connection.socket, first_line, tokens) catch _ { panic("a good token") }
  reply = answer_request(edit connection, caller) catch Refusal(refusal) { "ERR {refusal.name}" }
  connection.send(reply.repeat(1 << 20))
}

test "running out of memory after a change isn't reported as changing nothing" {
  sim.allow_panics(2)
  with_limit(400 << 10, has_huge_replies: true, () => {
    expect write_bytes("editor", "{sign_in}PUT 1 aspirin\n", 10s).bytes() == "ERR down\n"
    expect stored_rows("articles.versions").size == 1
    expect write_bytes("another", "{sign_in}SHARDS\n", 10s).bytes() == "ERR full\n"
  })
}
