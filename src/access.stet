// Who may sign in as what, and who may go to the front of the line.
import net
import settings
import server/auth_throttle
import server/config { Tokens }
import ./desk { Priority }
import ./notice { Refusal }

pub data Access { agents: Tokens, supervisors: Tokens, priority_codes: Tokens }

pub fn Access.from_env() -> Access {
  Access {
    agents: config.tokens_from_env("AGENT_TOKENS"),
    supervisors: config.tokens_from_env("SUPERVISOR_TOKENS"),
    priority_codes: if settings.has("PRIORITY_CODES") {
      config.tokens_from_env("PRIORITY_CODES")
    } else {
      config.empty_tokens()
    },
  }
}

pub fn Access.staff_size(self) -> Int { @agents.names().size + @supervisors.names().size }

pub fn Access.priority_of(self, socket: net.Conn, code: Text?) -> Priority fails Refusal {
  // Only a code that's verified gives high priority.
  claim if succeeds and result is :high {
    code is some(given) and verify(token: given, tokens: @priority_codes) returned _
  }

  _ = verify(socket, code else return :normal, @priority_codes)
  :high
}

// Returns the name of the token's owner.
pub fn verify(socket: net.Conn, token: Str, tokens: Tokens) -> Text fails Refusal {
  // It succeeds only if this token was found among these tokens, under that name.
  claim if succeeds {
    auth_throttle.verify_token_text(token: token, tokens: tokens) returned :valid(result)
  }

  // A right token is let in, and anyone else is told why not.
  claim every auth_throttle.verify_token_text(_, _, _) returned outcome {
    match outcome {
      :valid(_) => succeeds
      :invalid => fails Refusal.bad_token
      :try_later => fails Refusal.try_later
    }
  }

  match auth_throttle.verify_token_text(socket, token, tokens) {
    :valid(name) => name
    :invalid => fail Refusal.bad_token
    :try_later => fail Refusal.try_later
  }
}
