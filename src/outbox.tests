// Adds one line of filler to an outbox, and returns it. Its size includes its ending.
pub fn pad(edit outboxes: Outboxes, client: Client, size: Size) -> Text {
  filler = "x".repeat(size - 1) + "\n"
  outboxes.by_client.at_to_edit(client).text.add(filler)
  filler
}

test "a client who is too slow is told so, and then nothing more" {
  var outboxes = Outboxes.new(), tx = Tx.for_test()
  client = Client.agent(AgentId(1))
  outboxes.open(client, Bell.new())
  for _ in 0..100_000 { outboxes.tell(edit tx, client, :error(:bad_command)) }

  outbox = outboxes.collect(client)
  expect outbox.is_last and outbox.text.ends_with("error bad_command\nbye too_slow\n")
  expect outbox.text.size < max_outbox_size + 100
  expect outboxes.next_overflowed() == client
  expect outboxes.next_overflowed() is none
}
