// What a supervisor sees.
import server/scenarios { close, wait }
import /src/main { open, send, sign_in, with_server }

with scenarios

test "a supervisor sees the waits and the abandoned calls by topic" {
  with_server(() => {
    expect open("sue", "supervisor sue-0123456789abcdef") == "welcome sue\n"
    for customer in ["a", "b", "c", "d", "e"] { _ = open(customer, "call tech en") }
    wait(10s)
    close("b")  // After 12 s.
    wait(10s)
    _ = send("c", "quit\n")  // After 21.5 s.
    _ = sign_in("ann", "1 tech=5 en=5")

    expect send("sue", "report\n")
      == "topic billing waiting=0 longest_wait=none chatting=0"
        + " answered=0 answered_after=none abandoned=0 abandoned_after=none transferred=0\n"
        + "topic tech waiting=2 longest_wait=21 chatting=1"
        + " answered=1 answered_after=22 abandoned=2 abandoned_after=16 transferred=0\nok\n"
    expect send("sue", "end 1\nquit\n") == "error bad_command\nbye quit\n<closed>"
  })
}

test "a dropped call is answered only once, and is abandoned only if it ends while waiting" {
  with_server(() => {
    _ = sign_in("ann", "2 tech=5 en=5")
    for customer in ["a", "b"] { _ = open(customer, "call tech en") }
    close("ann")
    _ = sign_in("bob", "1 tech=5 en=5")
    for customer in ["a", "b"] { _ = send(customer, "quit\n") }
    expect open("sue", "supervisor sue-0123456789abcdef\nreport").contains(
      "tech waiting=0 longest_wait=none chatting=0 answered=2 answered_after=0 abandoned=1"
    )
  })
}
