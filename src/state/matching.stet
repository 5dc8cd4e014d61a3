// What a round does. src/rounds.stet says when one is held.
part of state

// Starts every chat that can start now, and then tells everyone whose standing has changed.
pub fn State.hold_round(edit self, edit tx: Tx) {
  // Each round starts chats, and goes by the clock.
  claim State.start_chats called
  claim before State.start_chats(_, _, time) { last Clock.monotonic returned time }

  // Only starting a chat sends a history.
  claim never uses Outboxes.tell except [
    State.start_chats,
    State.take_off_desk,
    Outboxes.tell_standing,
  ]
  claim before Outboxes.tell_standing(_, _, _, standing) { standing is (:waiting(_) | :status(_)) }

  // A client who is too slow hears nothing more, but their connection lasts until they've read what
  // came before. So they can't keep their chats, or get new ones, until it closes.
  while @outboxes.next_overflowed() is some(client) {
    invariant every call in @desk.calls { call.is_waiting() or (old @desk.calls).has(call) }
    invariant no_chat_stopped_silently(old @desk, @desk)
    invariant every ticket: Ticket {
      if @histories.get(ticket) is some(history) {
        identical((old @histories).get(ticket), history)
      }
    }

    @take_off_desk(edit tx, client)
  }

  now = Clock.monotonic()
  @start_chats(edit tx, now)

  Standings { places, loads } = Standings.new(@desk, @recent, now)
  for ticket, place in places {
    @outboxes.tell_standing(edit tx, :customer(ticket), :waiting(place))
  }

  for id, load in loads { @outboxes.tell_standing(edit tx, :agent(id), :status(load)) }
}

fn State.start_chats(edit self, edit tx: Tx, now: MonotonicTime) {
  // Each new chat starts now, and nobody is left waiting for an agent who could take them.
  claim every call in @desk.calls {
    match call.chat {
      some(chat) => (old @desk.calls).has(call) or chat.started == now
      none => @desk.nobody_can_take(call, now)
    }
  }

  // Just the agents who are behind in reading count as that, and none of them gets a new chat.
  claim every id, agent in @desk.agents { agent.is_behind == (old @outboxes).is_behind(id) }
  claim every call in @desk.calls {
    if call.chat is some(chat) and not (old @desk.calls).has(call) {
      not (old @outboxes).is_behind(chat.agent)
    }
  }

  // Nobody is told anything but the two people in a chat that has just started.
  claim every Outboxes.tell(_, _, hearer, notice) returned _ {
    any call in @desk.calls {
      not (old @desk.calls).has(call) and introduces(self, call, hearer, notice)
    }
  }

  behind = Set.of(@desk.agents.keys().filter(id => @outboxes.is_behind(id)))
  @desk.edit_value(desk => desk.set_behind(behind))
  connected = @desk.edit_value(desk => desk.connect_waiting(now))
  for at, call in connected {
    invariant every done in connected[..at] { was_introduced(self, done) }

    @introduce(edit tx, call)
  }
}

fn State.introduce(edit self, edit tx: Tx, call: Call) {
  claim was_introduced(self, call) and identical(@desk, old @desk)
  claim identical(@histories, old @histories)
  claim every Outboxes.tell(_, _, hearer, notice) returned _ {
    introduces(self, call, hearer, notice)
  }

  chat = call.chat else panic("a call that was just connected has a chat")
  @tally.edit_value(tally => tally.add_answered(call, chat.started))
  @outboxes.tell(edit tx, :customer(call.ticket), :connected(@desk.agents[chat.agent].profile.name))
  history = @histories.at(call.ticket).kept
  @outboxes.tell(edit tx, :agent(chat.agent), :chat(call, chat.started - call.arrived, history))
}
