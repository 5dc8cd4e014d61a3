// Takes a client off the desk, because the server sends them away or their connection has ended.
part of state

// Takes a client off the desk at once, and tells them `bye`, which has their connection close.
fn State.send_away(edit self, edit tx: Tx, client: Client, farewell: Farewell) {
  claim not is_at_desk(@desk, client) and keeps_other_calls(client, old @desk, @desk)
  claim stays_in_chats(client, old self, self)

  // If that ends an attended chat, its agent gets a whole breather.
  claim every call in old @desk.calls {
    if client == :customer(call.ticket) and call.chat is some(chat) and chat.is_attended {
      has_whole_breather(@desk, chat.agent)
    }
  }

  @take_off_desk(edit tx, client)
  @outboxes.tell(edit tx, client, :bye(farewell))
}

// Forgets the client, if any, on a connection that has ended. It's safe to repeat.
pub fn State.disconnect(edit self, edit tx: Tx, bell: Bell) {
  claim if (old @outboxes).client_with(bell) is some(gone) {
    not is_at_desk(@desk, gone) and keeps_other_calls(gone, old @desk, @desk)
  }

  client = @outboxes.client_with(bell) else return
  @take_off_desk(edit tx, client)
  @outboxes.remove(client)
}

// Tells whoever was chatting with them, but not the client. It's safe to repeat.
fn State.take_off_desk(edit self, edit tx: Tx, client: Client) {
  claim not is_at_desk(@desk, client) and keeps_other_calls(client, old @desk, @desk)
  claim stays_in_chats(client, old self, self)

  // It starts no chat, and signs nobody in.
  claim every call in @desk.calls { call.is_waiting() or (old @desk.calls).has(call) }
  claim every id, agent in @desk.agents {
    (old @desk.agents).get(id)?.profile.name == agent.profile.name
  }

  match client {
    :customer(ticket) => @take_call_off_desk(edit tx, ticket)
    :agent(id) => @take_agent_off_desk(edit tx, id)
  }
}

fn State.take_call_off_desk(edit self, edit tx: Tx, ticket: Ticket) {
  // The call leaves the desk, and its agent, if any, is told so. Nobody else is told anything.
  claim every call in @desk.calls { call.ticket != ticket }
  claim every id: AgentId {
    if (old @desk).has_chat(ticket, id) {
      Outboxes.tell(client: :agent(id), notice: :ended(ticket)) called
    }
  }

  claim before Outboxes.tell(_, _, hearer, notice) {
    notice == :ended(ticket) and are_chatting(old @desk, :customer(ticket), hearer)
  }

  // Estimates go by just the chats that were attended.
  claim if (old @desk).is_attended(ticket) {
    RecentChats.add called
  } else {
    identical(@recent, old @recent)
  }

  now = Clock.monotonic()
  call = @desk.edit_value(desk => desk.end_call(ticket, now)) else return
  @paces.remove(ticket)
  @histories.remove(ticket)
  if call.chat is some(chat) {
    if chat.is_attended {
      @recent.edit_value(recent => recent.add(call.needs.topic, now - chat.started))
    }

    @outboxes.tell(edit tx, :agent(chat.agent), :ended(ticket))
  } else {
    @tally.edit_value(tally => tally.add_abandoned(call, now))
  }
}

fn State.take_agent_off_desk(edit self, edit tx: Tx, id: AgentId) {
  claim stays_in_chats(:agent(id), old self, self)

  // The agent leaves the desk, and each of their customers is told so. Nobody else is told
  // anything.
  claim not @desk.agents.has(id)
  claim every call in old @desk.calls {
    if call.is_with(id) {
      Outboxes.tell(client: :customer(call.ticket), notice: :requeued) called
    }
  }

  claim before Outboxes.tell(_, _, hearer, notice) {
    notice is :requeued and are_chatting(old @desk, :agent(id), hearer)
  }

  tickets = @desk.edit_value(desk => desk.sign_out(id))
  for at, ticket in tickets {
    invariant every told in tickets[..at] {
      Outboxes.tell(client: :customer(told), notice: :requeued) called
    }

    @outboxes.tell(edit tx, :customer(ticket), :requeued)
    @outboxes.forget_standing(:customer(ticket))
  }
}
