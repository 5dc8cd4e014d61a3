// What a call's next agent is told of all that came before.
import tasks
import server/scenarios { close, write_bytes_until }
import /src/main { chat_lines, no_delays, open, receive, send, sign_in, with_server }

with scenarios

test "a history comes straight after its chat line, with what the last agent never read" {
  with_server(no_delays, () => {
    _ = sign_in("ann", "2 billing=5 en=5")
    for customer in ["a", "b"] { _ = open(customer, "call billing en") }
    for customer in ["a", "b"] { expect send(customer, "say I'm {customer}\n") == "ok\n" }
    close("ann")
    expect sign_in("cat", "2 billing=5 en=5").lines() == [
      "welcome cat",
      "chat 1 topic=billing language=en priority=normal waited=2",
      "history 1 customer I'm a",
      "chat 2 topic=billing language=en priority=normal waited=1",
      "history 2 customer I'm b",
      "status full chats=2/2 waiting=0",
    ]
    expect receive("a") == "requeued\nconnected cat\n"
  })
}

test "each agent gets the newest 50 entries, and a count of all that have gone" {
  said = List.filled_by(53, at => "history 1 agent ann m{at + 1}")
  with_server(no_delays, () => {
    _ = sign_in("ann", "1 billing=5 en=5")
    _ = open("a", "call billing en")
    _ = send("ann", List.filled_by(53, at => "say 1 m{at + 1}\n").join(""))
    close("ann")
    second = chat_lines(sign_in("cat", "1 billing=5 en=5"))
    expect second[..2] == ["chat 1", "history 1 skipped 3"] and second[2..] == said[3..]

    _ = send("cat", "say 1 m54\n")
    close("cat")
    third = chat_lines(sign_in("ann", "1 billing=5 en=5"))
    expect third[..2] == ["chat 1", "history 1 skipped 4"]
    expect third[2..] == said[4..] + ["history 1 agent cat m54"]
  })
}

test "a waiting customer can speak, at the usual pace, and each of their agents gets it" {
  with_server(no_delays, () => {
    _ = open("a", "call billing en")
    expect send("a", "say charged twice\nsay\n") == "ok\nerror bad_message\n"
    expect chat_lines(sign_in("ann", "1 billing=5 en=5"))
      == ["chat 1", "history 1 customer charged twice"]
    expect send("ann", "say 1 sorry\n") == "ok\n"
    close("ann")
    expect receive("a").starts_with("connected ann\nmessage sorry\nrequeued\n")
    expect send("a", "say hello?\n") == "ok\n"
    expect chat_lines(sign_in("cat", "1 billing=5 en=5")) == [
      "chat 1",
      "history 1 customer charged twice",
      "history 1 agent ann sorry",
      "history 1 customer hello?",
    ]

    _ = send("a", "say thanks\n")
    expect receive("cat") == "message 1 thanks\n"

    _ = open("b", "call billing en")
    expect send("b", List.filled_by(21, at => "say m{at}\n").join(""))
      == "ok\n".repeat(20) + "error too_fast\n"
    heard = chat_lines(send("cat", "end 1\n"))
    expect heard[..3] == ["ended 1", "ok", "chat 2"]
    expect heard[3..] == List.filled_by(20, at => "history 2 customer m{at}")
  })
}

test "an agent can take twenty full histories at once" {
  long = List.filled(4, "é".repeat(1000))
  with_server(no_delays, () => {
    var due = List<Text>()
    for ticket in 1..=20 {
      said = long + ["x".repeat(if ticket == 20 { 193 } else { 192 })]
      _ = open("c{ticket}", "call billing en\nsay {said.join("\nsay ")}")
      var lines = said.map(text => "history {ticket} customer {text}")
      if ticket == 20 { lines[0] = "history 20 skipped 1" }
      due.push("chat {ticket}")
      due += lines
    }

    expect chat_lines(sign_in("ann", "20 billing=5 en=5")) == due
    expect send("ann", "say 20 Hi\n") == "ok\n"
  })
}

test "what's said as a chat starts comes once, as history or as a message" {
  with_server(no_delays, () => {
    _ = open("a", "call billing en")
    (_, heard) = simulate(
      only: [],
      () => tasks.all(
        () => for at in 0..10 { _ = write_bytes_until("a", "say m{at}\n", 50ms, _ => false) },
        () => sign_in("ann", "1 billing=5 en=5"),
      ),
    )

    lines = chat_lines(heard + receive("ann"))
    early = lines.count(line => line.starts_with("history "))
    expect 0 < early < 10 and lines[0] == "chat 1"
    expect lines[1..] == List.filled_by(10, at => if at < early {
      "history 1 customer m{at}"
    } else {
      "message 1 m{at}"
    })
  })
}
