// What's said in a chat, and how one ends.
import tasks
import server/scenarios
import /src/main {
  chat_lines, no_delays, open, receive, send, sign_in, start_three_chats, with_server,
}

with scenarios

test "a message reaches only the other person in the chat" {
  with_server(() => {
    start_three_chats()
    expect send("b", "say It won't start\nsay At all\n") == "ok\nok\n"
    expect receive("ann") == "message 2 It won't start\nmessage 2 At all\n"
    expect send("ann", "say 2 Is it plugged in?\n") == "ok\n"
    expect receive("b") == "message Is it plugged in?\n"
    for other in ["a", "c", "bob"] { expect receive(other) == "" }
  })
}

test "messages that everyone sends at once don't cross" {
  with_server(() => {
    start_three_chats()
    lines = [("a", "say A"), ("b", "say B"), ("c", "say C"), ("ann", "say 2 D"), ("bob", "say 3 E")]
    heard = simulate(only: [], () => tasks.map(lines, ((name, line)) => send(name, "{line}\n")))
    expect heard.map(text => text.lines().sorted().join(", "))
      == ["ok", "message D, ok", "message E, ok", "message 1 A, message 2 B, ok", "message 3 C, ok"]
  })
}

test "nobody can speak in, or end, a chat that isn't theirs" {
  with_server(() => {
    start_three_chats()
    _ = open("d", "call tech es")
    expect send("d", "say Hello?\nend 1\n") == "ok\nerror bad_command\n"
    expect send("bob", "say 1 Hi\nend 1\nsay 4 Hi\nend 4\nend 9\n")
      == "error no_such_chat\n".repeat(5)
    for other in ["a", "d", "ann"] { expect receive(other) == "" }
  })
}

test "a customer can't flood an agent" {
  with_server(() => {
    start_three_chats()
    expect send("a", "say Hey\n".repeat(21)) == "ok\n".repeat(20) + "error too_fast\n"
    expect send("b", "say Hi\n") == "ok\n"
    expect receive("ann") == "message 1 Hey\n".repeat(20) + "message 2 Hi\n"
    expect send("a", "say Sorry\n") == "ok\n"
  })
}

test "a tab and the marks in pasted text reach the agent and the history unchanged" {
  (order, hebrew) = ("Order\t1234", "שלום\u{200f} 123")
  note = "see\tthe \u{200e}order\u{61c} above"
  with_server(no_delays, () => {
    _ = sign_in("ann", "1 billing=5 en=5")
    _ = open("a", "call billing en")
    _ = receive("ann")
    expect send("a", "say {order}\nsay {hebrew}\n") == "ok\nok\n"
    for unsafe in ["\u{202e}", "\u{2066}", "\u{2028}", "\x1b", "\r"] {
      expect send("a", "say one{unsafe}two\n") == "error bad_message\n"
    }

    expect receive("ann") == "message 1 {order}\nmessage 1 {hebrew}\n"
    expect chat_lines(send("ann", "transfer 1 tech {note}\n")) == ["ended 1", "ok"]
    expect chat_lines(sign_in("bob", "1 tech=5 en=5")) == [
      "chat 1",
      "history 1 customer {order}",
      "history 1 customer {hebrew}",
      "history 1 transfer ann billing {note}",
    ]
  })
}

test "an agent ends one chat, and the other goes on" {
  with_server(() => {
    start_three_chats()
    expect send("ann", "say 1 Bye\nend 1\nsay 1 Wait\nsay 2 Hi\n")
      .starts_with("ok\nended 1\nok\nerror no_such_chat\nok\n")
    expect receive("a") == "message Bye\nbye chat_ended\n<closed>"
    expect receive("b") == "message Hi\n"
  })
}

test "a chat that both sides end at once ends only once" {
  with_server(() => {
    start_three_chats()
    (heard, _) =
      simulate(only: [], () => tasks.all(() => send("ann", "end 1\n"), () => send("a", "quit\n")))
    expect heard.count("ended 1\n") == 1
  })
}
