// How many calls one address may have.
import tasks
import server/scenarios
import /src/main { open, open_from, send, sign_in, with_server }

with scenarios

test "--calls-per-address limits an address's normal calls, whether they're waiting or chatting" {
  with_server(["--calls-per-address=2"], () => {
    expect open("a", "call billing en").starts_with("ticket 1\n")
    expect open("b", "call billing en").starts_with("ticket 2\n")
    expect open("c", "call billing en") == "error too_many_calls\n<closed>"
    expect sign_in("ann", "1 billing=5 en=5").contains("chat 1 ")
    expect open("d", "call billing en") == "error too_many_calls\n<closed>"
    expect open("e", "call billing en gold-0123456789abcdef").starts_with("ticket 3\n")
    _ = send("b", "quit\n")
    expect open("f", "call billing en").starts_with("ticket 4\n")
    expect open("sue", "supervisor sue-0123456789abcdef\nreport").contains(
      "billing waiting=2 longest_wait=1 chatting=1 answered=1 answered_after=1 abandoned=1 "
    )

    expect open_from("192.168.1.7", "call billing en").reply == "ticket 5"
  })
}

test "one address is one IPv4 address, or one IPv6 /48" {
  (first, second, reply) = each(
    ("10.0.0.1", "10.0.0.1", "error too_many_calls"),
    ("10.0.0.1", "10.0.0.2", "ticket 2"),
    ("10.0.0.1", "::ffff:10.0.0.1", "error too_many_calls"),
    ("2001:db8:1::1", "2001:db8:1:ffff::2", "error too_many_calls"),
    ("2001:db8:1::1", "2001:db8:2::1", "ticket 2"),
  )

  with_server(["--calls-per-address=1"], () => {
    callers = [first, second].map(address => open_from(address, "call billing en"))
    expect callers.map(caller => caller.reply) == ["ticket 1", reply]
  })
}

test "customers who call at once don't push their address over its limit" {
  with_server(["--calls-per-address=2"], () => {
    replies = simulate(only: [], () => tasks.map_index(3, i => open("c{i}", "call tech es")))
    expect replies.map(reply => "{reply.lines()[0]}").sorted()
      == ["error too_many_calls", "ticket 1", "ticket 2"]
  })
}
