// Who may sign in as what.
import net
import server/auth_throttle
import server/config { Tokens }
import ./notice { Refusal }

pub data Access { agents: Tokens }

pub fn Access.from_env() -> Access { Access { agents: config.tokens_from_env("AGENT_TOKENS") } }

// Returns the name of the token's owner.
pub fn verify(socket: net.Conn, token: Str, tokens: Tokens) -> Text fails Refusal {
  match auth_throttle.verify_token_text(socket, token, tokens) {
    :valid(name) => name
    :invalid => fail Refusal.bad_token
    :try_later => fail Refusal.try_later
  }
}
