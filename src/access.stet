// Who a connection belongs to, and what they may ask for.
import net
import server/auth_throttle
import server/config
import ./protocol { Request }
import ./refusal { Refusal }

// An editor changes articles, a peer sends its summaries, and a coordinator searches.
pub type Role = editor | peer | coordinator

// Only `sign_in` makes one.
pub type Caller { pub readonly role: Role, pub readonly name: Text }

pub type Tokens { by_role: List<(Role, config.Tokens)> }

// Each variable has comma-separated `name:token` pairs.
pub fn tokens_from_env() -> Tokens {
  Tokens {
    by_role: [
      (:editor, config.tokens_from_env("EDITOR_TOKENS")),
      (:coordinator, config.tokens_from_env("COORDINATOR_TOKENS")),
      (:peer, config.tokens_from_env("PEER_TOKENS")),
    ],
  }
}

// Checks a connection's first line, which is `AUTH role token`.
pub fn sign_in(socket: net.Conn, line: [u8], tokens: Tokens) -> Caller {
  words = (line.utf8() else fail Refusal.sign_in).words().list()
  ["AUTH", role_name, token] = words else fail Refusal.sign_in
  (role, known) =
    tokens.by_role.first_where(((role, _)) => role.name == role_name) else fail Refusal.sign_in
  match auth_throttle.verify_token_text(socket, token, known) {
    :valid(name) => Caller { role, name }
    :invalid => fail Refusal.sign_in
    :try_later => fail Refusal.down
  }
}

pub fn Caller.may_make(self, request: Request) -> Bool {
  // Each role may make all of its own requests, and no others.
  claim result == match @role {
    :editor => request is :put(_, _) | :delete(_)
    :peer => request is :summary(_) | :shards
    :coordinator => request is not :put(_, _) | :delete(_) | :summary(_)
  }

  match request {
    :put(_, _) | :delete(_) => @role is :editor
    :summary(_) => @role is :peer
    :publish | :forget(_) | :edition(_, _) | :editions | :drop(_) => @role is :coordinator
    :search(_) | :find(_) | :count(_, _) => @role is :coordinator
    :shards => @role is :peer | :coordinator
  }
}
