// Carries out the lines that customers and agents send.
part of state

// This is for each call. It's the agent's outbox that limits what all of her callers send together.
const customer_pace = BucketLimit { n: 2, per: 1s, burst: 20 }

// Carries out a line from a client, and answers with `ok` or an error.
pub fn State.handle_line(edit self, edit tx: Tx, client: Client, line: [u8], menu: Menu) {
  // A message goes to the other person in the chat that it was said in, under its sender's ticket.
  claim before Outboxes.tell(_, _, hearer, notice) {
    match notice {
      :from_customer(ticket, message) => client == :customer(ticket)
        and are_chatting(old @desk, client, hearer)
        and CustomerCommand.parse(line) returned :say(message)
      :from_agent(message) => hearer is :customer(ticket)
        and are_chatting(old @desk, client, hearer)
        and AgentCommand.parse(line, _) returned :say(ticket, message)
      else => true
    }
  }

  // Nothing else that's told has a client's own words in it, so a transfer's note goes to nobody.
  claim before Outboxes.tell(_, _, _, notice) {
    match notice {
      :transferred(topic) => AgentCommand.parse(line, _) returned :transfer(_, topic, _)
      :from_customer(_, _) | :from_agent(_) | :ok | :error(_) | :bye(_) | :ended(_) | :requeued =>
        true
      else => false
    }
  }

  // Only obeying a command adds to a history.
  claim never uses History.add except [State.obey_customer, State.obey_agent]

  // Whatever the line is, it adds nothing to the outbox of anyone who isn't chatting with them.
  claim stays_in_chats(client, old self, self)

  // Unless they've been told goodbye, every line is parsed, and every command is obeyed.
  claim if (old @outboxes).of(client) is some(outbox) and not outbox.is_last {
    match client {
      :customer(_) => CustomerCommand.parse(line) called
      :agent(_) => AgentCommand.parse(line, _) called
    }
  }

  claim after CustomerCommand.parse(_) returned parsed {
    client is :customer(sender) and State.obey_customer(ticket: sender, command: parsed) called
  }

  claim after AgentCommand.parse(_, _) returned parsed {
    client is :agent(sender) and State.obey_agent(id: sender, command: parsed) called
  }

  if @outboxes.is_closing(client) { return }
  {
    match client {
      :customer(ticket) => @obey_customer(edit tx, ticket, CustomerCommand.parse(line))
      :agent(id) => @obey_agent(edit tx, id, AgentCommand.parse(line, menu))
    }

    @outboxes.tell(edit tx, client, :ok)
  } catch refusal {
    @outboxes.tell(edit tx, client, :error(refusal))
  }
}

fn State.obey_customer(edit self, edit tx: Tx, ticket: Ticket, command: CustomerCommand) {
  claim stays_in_chats(:customer(ticket), old self, self)

  // A message in a chat is passed on, just once, unless it's refused for coming too fast.
  claim every id: AgentId {
    if command is :say(message) and (old @desk).has_chat(ticket, id) {
      fails Refusal.too_fast
        or (succeeds
          and Outboxes.tell(client: :agent(id), notice: :from_customer(ticket, message)) called
          and Outboxes.tell.calls.size == 1)
    }
  }

  // Nothing is passed on to an agent who is behind, from a customer who has had their share.
  claim before Outboxes.tell(_, _, hearer, notice) {
    if hearer is :agent(id) and notice is :from_customer(sender, _) {
      (old @outboxes).has_room_for(id, sender)
    }
  }

  // Waiting or not, a message that's accepted goes into their own call's history. Nothing else
  // does.
  claim if succeeds and command is :say(message) {
    adds_entry(old self, self, ticket, :customer(message))
  } else {
    adds_no_entry(old self, self)
  }

  match command {
    :say(message) => {
      agent = @desk.agent_of(ticket)
      if agent is some(id) and not @outboxes.has_room_for(id, ticket) { fail Refusal.too_fast }
      pace = @paces.at_to_edit(ticket).try_take(customer_pace, Clock.monotonic())
      if pace is not :allowed { fail Refusal.too_fast }
      @histories.at_to_edit(ticket).add(:customer(message))
      if agent is some(id) {
        @outboxes.tell(edit tx, :agent(id), :from_customer(ticket, message))
      }
    }
    :quit => @send_away(edit tx, :customer(ticket), :quit)
  }
}

fn State.obey_agent(edit self, edit tx: Tx, id: AgentId, command: AgentCommand) {
  claim stays_in_chats(:agent(id), old self, self)

  // Only a `say` has the agent's words passed on, and a transfer gives out just its topic.
  claim before Outboxes.tell(_, _, hearer, notice) {
    match notice {
      :from_agent(message) => command is :say(ticket, said)
        and said == message
        and hearer == :customer(ticket)
        and (old @desk).has_chat(ticket, id)
      :transferred(topic) => command is :transfer(_, new_topic, _) and new_topic == topic
      :bye(_) | :ended(_) | :requeued => true
      else => false
    }
  }

  // A message in a chat is passed on, just once.
  claim if command is :say(ticket, message) and (old @desk).has_chat(ticket, id) {
    succeeds
      and Outboxes.tell(client: :customer(ticket), notice: :from_agent(message)) called
      and Outboxes.tell.calls.size == 1
  }

  // A message or a transfer that's accepted goes into that call's history. Nothing else does.
  claim if fails {
    adds_no_entry(old self, self)
  } else {
    match command {
      :say(ticket, message) => (old @desk).has_chat(ticket, id)
        and adds_entry(old self, self, ticket, :agent((old @desk).agents[id].profile.name, message))
      :transfer(ticket, _, note) => adds_transfer(old self, self, id, ticket, note)
      else => adds_no_entry(old self, self)
    }
  }

  // Speaking in a chat earns a breather when it ends, and ending it starts one.
  claim if command is :say(ticket, _) and (old @desk).has_chat(ticket, id) {
    @desk.is_attended(ticket)
  }

  claim if command is :end(ticket) and (old @desk).has_chat(ticket, id) {
    has_whole_breather(@desk, id)
  }

  // A transfer is carried out as it was sent, and no other command makes one.
  claim if command is :transfer(ticket, topic, note) {
    State.obey_transfer(_, _, id, ticket, topic, note) called
  }

  claim before State.obey_transfer(_, _, sender, ticket, topic, note) {
    sender == id and command == :transfer(ticket, topic, note)
  }

  // A `limit` is carried out as it was sent, and no other command changes one.
  claim if command is :limit(limit) { State.obey_limit(_, id, limit) called }
  claim before Desk.set_limit(_, sender, limit) { sender == id and command == :limit(limit) }

  // A `limit` cuts off no chat, changes no breather, and changes nobody's limit but its sender's.
  claim if command is :limit(_) {
    @desk.calls == old @desk.calls and every other, was in old @desk.agents {
      @desk.agents.get(other) is some(agent)
        and agent.rests_until == was.rests_until
        and (other == id or agent.profile.limit == was.profile.limit)
    }
  }

  // No other command makes a chat attended.
  claim before Desk.attend(_, attended) {
    command is (:say(ticket, _) | :end(ticket))
      and ticket == attended
      and (old @desk).has_chat(ticket, id)
  }

  match command {
    :say(ticket, message) => {
      @attend(@own_call(id, ticket))
      @histories.at_to_edit(ticket).add(:agent(@desk.agents[id].profile.name, message))
      @outboxes.tell(edit tx, :customer(ticket), :from_agent(message))
    }
    :end(ticket) => @obey_end(edit tx, id, ticket)
    :transfer(ticket, topic, note) => @obey_transfer(edit tx, id, ticket, topic, note)
    :limit(limit) => @obey_limit(id, limit)
    :pause => @desk.edit_value(desk => desk.set_paused(id, true))
    :resume => @desk.edit_value(desk => desk.set_paused(id, false))
    :quit => @send_away(edit tx, :agent(id), :quit)
  }
}

fn State.obey_end(edit self, edit tx: Tx, id: AgentId, ticket: Ticket) fails Refusal {
  claim stays_in_chats(:agent(id), old self, self)

  // Ending a chat starts a whole breather.
  claim if (old @desk).has_chat(ticket, id) { has_whole_breather(@desk, id) }

  @attend(@own_call(id, ticket))
  @send_away(edit tx, :customer(ticket), :chat_ended)
}

fn State.obey_transfer(
  edit self,
  edit tx: Tx,
  id: AgentId,
  ticket: Ticket,
  topic: Text,
  note: Message?,
) fails Refusal {
  claim stays_in_chats(:agent(id), old self, self)

  // It's refused just if the chat isn't theirs or already has that topic, and then nothing changes.
  claim if not (old @desk).has_chat(ticket, id) {
    fails Refusal.no_such_chat
  } else if (old @desk.calls).any(call => call.ticket == ticket and call.needs.topic == topic) {
    fails Refusal.same_topic
  } else {
    succeeds
      and @desk.calls.any(
        call => call.ticket == ticket and call.is_waiting() and call.needs.topic == topic
      )
      and adds_transfer(old self, self, id, ticket, note)
      and Outboxes.tell(client: :agent(id), notice: :ended(ticket)) called
      and Outboxes.tell(client: :customer(ticket), notice: :transferred(topic)) called
  }

  claim if fails { identical(self, old self) }

  // Nobody is told anything else, so the note is in no line.
  claim before Outboxes.tell(_, _, hearer, notice) {
    (hearer == :agent(id) and notice == :ended(ticket))
      or (hearer == :customer(ticket) and notice == :transferred(topic))
  }

  call = @own_call(id, ticket)
  chat = call.chat else panic("a call that's with an agent has a chat")
  old_topic = call.needs.topic
  if topic == old_topic { fail Refusal.same_topic }

  now = Clock.monotonic()
  @desk.edit_value(desk => desk.transfer(ticket, topic, now))
  @recent.edit_value(recent => recent.add(old_topic, now - chat.started))
  @tally.edit_value(tally => tally.add_transferred(old_topic))
  @histories.at_to_edit(ticket).add(:transfer(@desk.agents[id].profile.name, old_topic, note))
  @outboxes.tell(edit tx, :agent(id), :ended(ticket))
  @outboxes.tell(edit tx, :customer(ticket), :transferred(topic))
  @outboxes.forget_standing(:customer(ticket))
}

fn State.obey_limit(edit self, id: AgentId, limit: ChatLimit) fails Refusal {
  // It's refused just if they have more chats than that, and then the desk stays as it was.
  claim if (old @desk.calls).count(call => call.is_with(id)) > limit {
    fails Refusal.too_many_chats and identical(@desk.value, old @desk.value)
  } else {
    succeeds and only_set_limit(old @desk, @desk, id, limit)
  }

  // Nothing but the desk changes, so nobody is told anything.
  claim identical(self, State { ..old self, desk: @desk })

  if not @desk.edit_value(desk => desk.set_limit(id, limit)) { fail Refusal.too_many_chats }
}

// An agent's command may name a call only while they're in a chat with it.
fn State.own_call(self, id: AgentId, ticket: Ticket) -> read Call fails Refusal {
  @desk.calls.first_where(call => call.ticket == ticket and call.is_with(id))
    else fail Refusal.no_such_chat
}

fn State.attend(edit self, call: Call) {
  // An edit copies the desk, which is too slow to do for every message.
  if not call.is_attended() { @desk.edit_value(desk => desk.attend(call.ticket)) }
}
