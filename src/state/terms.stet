// The terms that the state's claims use. None of this runs, and it's kept apart from the code that
// it checks, so that one slip can't change both.
part of state

spec fn is_at_desk(desk: Desk, client: Client) -> Bool {
  match client {
    :customer(ticket) => desk.calls.any(call => call.ticket == ticket)
    :agent(id) => desk.agents.has(id)
  }
}

spec fn are_chatting(desk: Desk, one: Client, other: Client) -> Bool {
  match (one, other) {
    (:customer(ticket), :agent(id)) | (:agent(id), :customer(ticket)) => desk.has_chat(ticket, id)
    else => false
  }
}

// Every customer but this client is still at the desk, with their original arrival time.
spec fn keeps_other_calls(client: Client, was: Desk, desk: Desk) -> Bool {
  every earlier in was.calls {
    client == :customer(earlier.ticket)
      or desk.calls.any(call => call.ticket == earlier.ticket and call.arrived == earlier.arrived)
  }
}

// This agent has a whole breather ahead of them, by the latest reading of the clock.
spec fn has_whole_breather(desk: Desk, id: AgentId) -> Bool {
  last Clock.monotonic returned now
    and desk.agents.get(id) is some(agent)
    and agent.rests_until >= now + desk.policy.breather
}

// No outbox has changed, apart from this client's and those of the people they were chatting with.
spec fn stays_in_chats(client: Client, was: State, state: State) -> Bool {
  every other: Client {
    other == client
      or are_chatting(was.desk, client, other)
      or state.outboxes.of(other) == was.outboxes.of(other)
  }
}

// Each chat that there was goes on, or the person who is left in it has been told.
spec fn no_chat_stopped_silently(was: Desk, desk: Desk) -> Bool {
  every call in was.calls {
    if call.chat is some(chat) {
      call.has_same_chat_in(desk.calls)
        or Outboxes.tell(client: :customer(call.ticket), notice: :requeued) called
        or Outboxes.tell(client: :agent(chat.agent), notice: :ended(call.ticket)) called
    }
  }
}

// Both people in this call's chat have been told of it.
spec fn was_introduced(state: State, call: Call) -> Bool {
  call.chat is some(chat)
    and state.desk.agents.get(chat.agent) is some(agent)
    and state.histories.get(call.ticket) is some(history)
    and Outboxes.tell(client: :customer(call.ticket), notice: :connected(agent.profile.name)) called
    and Outboxes.tell(
      client: :agent(chat.agent),
      notice: :chat(call, chat.started - call.arrived, history.kept),
    ) called
}

// This tells one of the two people in this call's chat of it. The agent gets that call's history.
spec fn introduces(state: State, call: Call, hearer: Client, notice: Notice) -> Bool {
  call.chat is some(chat) and match notice {
    :connected(name) =>
      hearer == :customer(call.ticket) and state.desk.agents.get(chat.agent)?.profile.name == name
    :chat(told, _, history) => hearer == :agent(chat.agent)
      and told == call
      and state.histories.get(call.ticket)?.kept == history
    else => false
  }
}

// No history has gained an entry, and any new one is empty.
spec fn adds_no_entry(was: State, state: State) -> Bool {
  every ticket: Ticket {
    if state.histories.get(ticket) is some(history) {
      if was.histories.get(ticket) is some(earlier) {
        history.added == earlier.added
      } else {
        history.added.is_empty()
      }
    }
  }
}

// This entry is now at the end of this call's history, and no other history has changed.
spec fn adds_entry(was: State, state: State, ticket: Ticket, entry: Entry) -> Bool {
  was.histories.get(ticket) is some(earlier)
    and state.histories.get(ticket) is some(history)
    and history.added == earlier.added + [entry]
    and every other: Ticket {
      other == ticket or identical(state.histories.get(other), was.histories.get(other))
    }
}

// This agent's transfer, from the call's old topic, is the one entry that has been added.
spec fn adds_transfer(
  was: State,
  state: State,
  id: AgentId,
  ticket: Ticket,
  note: Message?,
) -> Bool {
  was.desk.agents.get(id) is some(agent) and any call in was.desk.calls {
    call.ticket == ticket
      and call.is_with(id)
      and adds_entry(was, state, ticket, :transfer(agent.profile.name, call.needs.topic, note))
  }
}
