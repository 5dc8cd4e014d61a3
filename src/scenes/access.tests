// Tokens and priority codes, and what has to stay private.
import server/scenarios { checkpoint }
import /src/main { open, open_from, send, sign_in, usual_tokens, with_server }

with scenarios

test "an agent needs a token" {
  with_server(() => {
    expect sign_in("eve", "1 tech=5 en=5") == "error bad_token\n<closed>"
    expect sign_in("ann", "1 tech=5 en=5") == "welcome ann\nstatus ready chats=0/1 waiting=0\n"
    expect send("ann", "quit\nquit\n") == "bye quit\n<closed>"
  })
}

test "a token is good for only its own role" {
  with_server(() => {
    expect open("a", "supervisor ann-0123456789abcdef\nreport") == "error bad_token\n<closed>"
    expect open("b", "supervisor gold-0123456789abcdef") == "error bad_token\n<closed>"
    expect sign_in("gold", "1 tech=5 en=5") == "error bad_token\n<closed>"
    expect sign_in("sue", "1 tech=5 en=5") == "error bad_token\n<closed>"
  })
}

test "only a real code puts a customer first" {
  with_server(() => {
    _ = open("a", "call tech en")
    expect open("b", "call tech en please") == "error bad_token\n<closed>"
    _ = open("c", "call tech en gold-0123456789abcdef")
    expect sign_in("ann", "1 tech=5 en=5").contains("chat 2 topic=tech language=en priority=high")
  })
}

test "a desk that has handed out no codes accepts none" {
  with_server(tokens: usual_tokens[..2], () => {
    expect open("a", "call tech en gold-0123456789abcdef") == "error bad_token\n<closed>"
    expect open("b", "call tech en").starts_with("ticket 1\n")
  })
}

test "a guesser who has run out of tries gets nothing, and a right token still works" {
  (opening, name, reply) = each(
    ("supervisor TOKEN", "sue", "welcome sue"),
    ("agent TOKEN 1 billing=5 en=5", "ann", "welcome ann"),
    ("call billing en TOKEN", "gold", "ticket 1"),
  )

  public_address = "11.0.0.1"
  guess = opening.replace("TOKEN", "1234")
  with_server(() => {
    for _ in 0..30 {
      expect open_from(public_address, guess).reply == "error bad_token"
    }

    expect open_from(public_address, guess).reply == "error try_later"
    expect open_from(public_address, opening.replace("TOKEN", "{name}-0123456789abcdef")).reply
      == reply
  })
}

test "no message or token reaches the log or a supervisor, and no token an agent" {
  with_server(() => {
    since = checkpoint()
    _ = sign_in("ann", "1 tech=5 en=5")
    _ = open("a", "call tech en gold-0123456789abcdef")
    _ = send("a", "say My PIN is 4711\nsay 4711\t\n4711\n")
    expect send("ann", "say 1 Is that 4711?\nsay 2 4711\nquit\n").contains("My PIN is 4711")
    next_agent = sign_in("bob", "1 tech=5 en=5")
    heard = [
      open("sue", "supervisor sue-0123456789abcdef\nreport"),
      open("eve", "supervisor ann-0123456789abcdef"),
    ]

    expect next_agent.contains("chat 1 ") and not next_agent.contains("0123456789abcdef")
    expect next_agent.lines().filter(line => line.contains("4711")) == [
      "history 1 customer My PIN is 4711",
      "history 1 customer 4711",
      "history 1 agent ann Is that 4711?",
    ]
    for secret in ["4711", "0123456789abcdef"] {
      expect heard.all(text => not text.contains(secret))
      expect since.places_reached(secret) == [] and not since.output().contains(secret)
    }
  })
}
