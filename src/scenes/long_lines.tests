// Lines that are over 2,048 bytes.
import random
import server/scenarios { close, send_sigterm, wait, write_bytes_until }
import /src/main {
  chat_lines, dial, longest_say, no_delays, open, receive, send, sign_in, start_three_chats,
  with_server,
}
import /test/draws { draw }

with scenarios

test "a long paste costs an agent only that line" {
  with_server(() => {
    start_three_chats()
    expect send("ann", "say 1 {"x".repeat(2043)}\nsay 2 hi\n") == "error line_too_long\nok\n"
    expect receive("a") == ""
    expect receive("b") == "message hi\n"
    expect send("ann", "say 1 {"x".repeat(2042)}\n") == "ok\n"
    expect receive("a") == "message {"x".repeat(2042)}\n"
  })
}

test "a long line closes a connection only if it's the first" {
  with_server(() => {
    start_three_chats()
    expect send("a", "{" ".repeat(1_000_000)}quit\n") == "error line_too_long\n"
    expect receive("ann") == ""
    expect send("a", "say hi\n") == "ok\n"
    expect receive("ann") == "message 1 hi\n"

    _ = open("sue", "supervisor sue-0123456789abcdef")
    expect send("sue", "{"x".repeat(3000)}\n") == "error line_too_long\n"
    expect send("sue", "report\n").starts_with("topic billing waiting=0 ")
    expect open("stranger", "x".repeat(3000)) == "bye line_too_long\n<closed>"
  })
}

test "each line gets one reply, and is obeyed only if it fits, however it's split" (seed: u64) {
  var rng = random.new(seed)
  (sender, command, reply, hearer, message) = each(
    ("a", "say hi", "ok\n", "ann", "message 1 hi\n"),
    ("ann", "say 1 hi", "ok\n", "a", "message hi\n"),
    ("sue", "dance", "error bad_command\n", "ann", ""),
  )

  var pieces = List<Text>(), replies = "", messages = ""
  var unsent = ""
  for _ in 0..6 {
    size = draw(edit rng, [10, 2047, 2048, 2049, 2050, 4097, 70_000])
    line = if rng.chance(0.5) { command.pad_start(size) } else { command.pad_end(size) }
    unsent += line + if rng.chance(0.5) { "\n" } else { "\r\n" }
    replies += if size <= 2048 { reply } else { "error line_too_long\n" }
    if size <= 2048 { messages += message }

    // A write may stop anywhere in a line, and often does so near its end.
    if rng.chance(0.7) {
      anywhere = rng.below(size)
      cut = unsent.size - draw(edit rng, [0, 1, 2, 10, anywhere])
      pieces.push(unsent[..cut])
      unsent = unsent[cut..]
    }
  }

  with_server(() => {
    start_three_chats()
    _ = open("sue", "supervisor sue-0123456789abcdef")
    expect (pieces + [unsent]).map(piece => send(sender, piece)).join("") == replies
    expect receive(hearer) == messages
  })
}

test "those who stop partway through a long line are still told everything" {
  with_server(() => {
    start_three_chats()
    _ = open("sue", "supervisor sue-0123456789abcdef")
    for name in ["a", "bob", "sue"] {
      expect send(name, "x".repeat(3000)) == "error line_too_long\n"
    }

    _ = send("c", "say Hello?\n")
    expect receive("bob") == "message 3 Hello?\n"
    _ = send("ann", "say 1 Bye\nend 1\n")
    expect receive("a") == "message Bye\nbye chat_ended\n<closed>"
    send_sigterm()
    for name in ["bob", "sue"] { expect receive(name) == "bye shutdown\n<closed>" }
  })
}

test "the end of a long line isn't a line of its own, even just before a close" {
  with_server(no_delays, () => {
    _ = sign_in("ann", "1 billing=5 en=5")
    _ = open("a", "call billing en")
    _ = receive("ann")
    expect send("a", "x".repeat(3000)) == "error line_too_long\n"
    _ = write_bytes_until("a", "say no\nsay yes\nsay unfinished", 0s, _ => true)
    close("a")
    expect chat_lines(receive("ann")) == ["message 1 yes", "ended 1"]
  })
}

test "a long line that spans a blocked write is dropped whole, and the later lines count" {
  rest = each("", "say no", "x".repeat(9000))
  with_server(no_delays, () => {
    _ = sign_in("ann", "1 billing=5 en=5")
    socket = dial("call billing en")
    socket.add("x".repeat(3000))
    wait(500ms)
    _ = send("ann", longest_say("say 1 ").repeat(100))
    socket.add("{rest}\n{"say fits".pad_end(2048)}\r\n{"say over".pad_end(2049)}\nsay yes\nsay")
    wait(1m)
    expect chat_lines(receive("ann")) == ["message 1 fits", "message 1 yes", "ended 1"]
  })
}

test "a supervisor's lines in one write each get their reply, up to the `quit`" {
  lines = ["report billing", "", "report".pad_end(2049), "report".pad_end(2048), "quit", "report"]
  nothing_yet = "waiting=0 longest_wait=none chatting=0"
    + " answered=0 answered_after=none abandoned=0 abandoned_after=none transferred=0"
  with_server(no_delays, () => {
    _ = open("sue", "supervisor sue-0123456789abcdef")
    expect send("sue", "{lines.join("\n")}\n").lines() == [
      "error bad_command",
      "error bad_command",
      "error line_too_long",
      "topic billing {nothing_yet}",
      "topic tech {nothing_yet}",
      "ok",
      "bye quit",
      "<closed>",
    ]
  })
}
