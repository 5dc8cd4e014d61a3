// The state that all connections share, and who is told of each change to it. A change runs on a
// draft, so if it fails or panics, the state stays as it was and the other connections carry on.
import rate_limit { Bucket, BucketLimit }
import shared_state { SharedState, Table, Tx, Visitor }
import ./capacity { CallsPerAddress, places_open_to }
import ./command { AgentCommand, CustomerCommand }
import ./desk { Address, AgentId, Call, ChatLimit, Desk, Priority, Profile, Ticket, only_set_limit }
import ./estimate { RecentChats }
import ./history { Entry, History }
import ./menu { Menu }
import ./notice { Farewell, Message, Notice, Refusal }
import ./outbox { Bell, Client, Outbox, Outboxes }
import ./policy { Needs, Policy }
import ./report { Tally, TopicReport }
import ./standing { Standings }

part state/obeying, state/terms

pub shared port Shared = SharedState<State>

// Everyone at the desk has an outbox. The large parts are frozen, so that only the changes that
// edit one have to copy it.
pub type State {
  max_calls: Size,
  calls_per_address: CallsPerAddress?,
  desk: Frozen<Desk>,
  tally: Frozen<Tally>,
  recent: Frozen<RecentChats> = Frozen.of(RecentChats.new()),
  outboxes: Outboxes = Outboxes.new(),
  paces: Table<Ticket, Bucket> = Table(),
  histories: Table<Ticket, History> = Table(),
}
  // However many normal calls come, they never hold the last fiftieth of the places.
  claim @desk.calls.size <= @max_calls
  claim @desk.calls.count(call => call.priority is :normal) + @max_calls / 50 <= @max_calls
  // No address has more normal calls than it's allowed.
  claim if @calls_per_address is some(limit) {
    every address: Address {
      @desk.calls.count(call => call.priority is :normal and call.address == address) <= limit
    }
  }
  // Each call has a history of its own, which ends with it.
  claim every ticket: Ticket {
    match @histories.get(ticket) {
      some(history) => history.ticket == ticket and is_at_desk(@desk, :customer(ticket))
      none => not is_at_desk(@desk, :customer(ticket))
    }
  }
  // Only a client's line changes a history, and it begins empty.
  claim every method except [handle_line, obey_customer, obey_agent, obey_transfer] {
    adds_no_entry(old self, self)
  }
  // A history is sent only as a chat starts, so start_chats's claims say who gets it.
  claim every method except [hold_round, start_chats, introduce] {
    before Outboxes.tell(_, _, _, notice) { notice is not :chat(_, _, _) }
  }
  // Whichever method starts a chat, both people in it are told.
  claim every method {
    every call in @desk.calls {
      call.is_waiting() or call.has_same_chat_in(old @desk.calls) or was_introduced(self, call)
    }
  }
  // Whichever method stops a chat, the person who is left in it is told.
  claim every method { no_chat_stopped_silently(old @desk, @desk) }
  // A wait and a breather both start at the clock's time.
  claim every method {
    before Desk.arrive(_, _, _, time, _) { last Clock.monotonic returned time }
  }
  claim every method {
    before Desk.end_call(_, _, time) { last Clock.monotonic returned time }
  }
  claim every method {
    before Desk.transfer(_, _, _, time) { last Clock.monotonic returned time }
  }
  // Only an agent's command transfers a call.
  claim every method except [handle_line, obey_agent, obey_transfer] { Desk.transfer never called }
  // Only an agent's command changes a limit.
  claim every method except [handle_line, obey_agent, obey_limit] { Desk.set_limit never called }
  // Only an agent's command makes a chat attended.
  claim every method except [handle_line, obey_agent, obey_end, attend] { Desk.attend never called }
  // Only a client's line leads to a message, so handle_line's claims cover every one.
  claim every method except [handle_line, obey_customer, obey_agent] {
    before Outboxes.tell(_, _, _, notice) { notice is not (:from_customer(_, _) | :from_agent(_)) }
  }

fn State.visit_tables(edit self, edit visitor: Visitor) {
  @outboxes.visit(edit visitor)
  @paces.visit(edit visitor)
  @histories.visit(edit visitor)
}

pub fn new(
  policy: Policy,
  topics: [Text],
  max_calls: Size,
  calls_per_address: CallsPerAddress?,
) -> SharedState<State> {
  state = State {
    max_calls,
    calls_per_address,
    desk: Frozen.of(Desk.new(policy)),
    tally: Frozen.of(Tally.new(topics)),
  }

  shared_state.new(state, State.visit_tables)
}

pub fn State.call(
  edit self,
  edit tx: Tx,
  bell: Bell,
  needs: Needs,
  priority: Priority,
  address: Address,
) -> Client fails Refusal {
  // A normal call is refused if its address is at the limit, or else if just the kept places are
  // free. A priority call is refused only if none is.
  spec held = (old @desk.calls).count(call => call.priority is :normal and call.address == address)
  spec free = old @max_calls - old @desk.calls.size
  claim if priority is :normal and (old @calls_per_address) is some(limit) and held >= limit {
    fails Refusal.too_many_calls
  } else if free == 0 or (priority is :normal and free <= old @max_calls / 50) {
    fails Refusal.line_full
  } else {
    succeeds
      and @desk.calls.last() is some(call)
      and (call.priority, call.address) == (priority, address)
  }

  // Nobody is turned out to make room, and a refused call leaves no trace.
  claim @desk.calls.starts_with(old @desk.calls)
  claim if fails { identical(self, old self) }

  if priority is :normal and @is_at_limit(address) { fail Refusal.too_many_calls }
  if @desk.calls.size >= places_open_to(priority, @max_calls) { fail Refusal.line_full }
  now = Clock.monotonic()
  ticket = @desk.edit_value(desk => desk.arrive(needs, priority, now, address))
  @paces.put(ticket, Bucket.full(customer_pace, now))
  @histories.put(ticket, History.new(ticket))
  @outboxes.open(:customer(ticket), bell)
  @outboxes.tell(edit tx, :customer(ticket), :ticket(ticket))
  :customer(ticket)
}

fn State.is_at_limit(self, address: Address) -> Bool {
  limit = @calls_per_address else return false
  @desk.calls.count(call => call.priority is :normal and call.address == address) >= limit
}

// A sign-in replaces any earlier one by the same agent, whose connection may be dead without our
// knowing it yet. That also keeps one person from having two limits.
pub fn State.sign_in(edit self, edit tx: Tx, bell: Bell, profile: Profile) -> Client {
  if @desk.agent_named(profile.name) is some(earlier) {
    @send_away(edit tx, :agent(earlier), :replaced)
  }

  now = Clock.monotonic()
  id = @desk.edit_value(desk => desk.sign_in(profile, now))
  @outboxes.open(:agent(id), bell)
  @outboxes.tell(edit tx, :agent(id), :welcome(profile.name))
  :agent(id)
}

// Takes a client off the desk at once, and tells them `bye`, which has their connection close.
fn State.send_away(edit self, edit tx: Tx, client: Client, farewell: Farewell) {
  claim not is_at_desk(@desk, client) and keeps_other_calls(client, old @desk, @desk)
  claim stays_in_chats(client, old self, self)

  // If that ends an attended chat, its agent gets a whole breather.
  claim every call in old @desk.calls {
    if client == :customer(call.ticket) and call.chat is some(chat) and chat.is_attended {
      has_whole_breather(@desk, chat.agent)
    }
  }

  @take_off_desk(edit tx, client)
  @outboxes.tell(edit tx, client, :bye(farewell))
}

// Forgets the client, if any, on a connection that has ended. It's safe to repeat.
pub fn State.disconnect(edit self, edit tx: Tx, bell: Bell) {
  claim if (old @outboxes).client_with(bell) is some(gone) {
    not is_at_desk(@desk, gone) and keeps_other_calls(gone, old @desk, @desk)
  }

  client = @outboxes.client_with(bell) else return
  @take_off_desk(edit tx, client)
  @outboxes.remove(client)
}

// Tells whoever was chatting with them, but not the client. It's safe to repeat.
fn State.take_off_desk(edit self, edit tx: Tx, client: Client) {
  claim not is_at_desk(@desk, client) and keeps_other_calls(client, old @desk, @desk)
  claim stays_in_chats(client, old self, self)

  // It starts no chat, and signs nobody in.
  claim every call in @desk.calls { call.is_waiting() or (old @desk.calls).has(call) }
  claim every id, agent in @desk.agents {
    (old @desk.agents).get(id)?.profile.name == agent.profile.name
  }

  match client {
    :customer(ticket) => @take_call_off_desk(edit tx, ticket)
    :agent(id) => @take_agent_off_desk(edit tx, id)
  }
}

fn State.take_call_off_desk(edit self, edit tx: Tx, ticket: Ticket) {
  // The call leaves the desk, and its agent, if any, is told so. Nobody else is told anything.
  claim every call in @desk.calls { call.ticket != ticket }
  claim every id: AgentId {
    if (old @desk).has_chat(ticket, id) {
      Outboxes.tell(client: :agent(id), notice: :ended(ticket)) called
    }
  }

  claim before Outboxes.tell(_, _, hearer, notice) {
    notice == :ended(ticket) and are_chatting(old @desk, :customer(ticket), hearer)
  }

  // Estimates go by just the chats that were attended.
  claim if (old @desk).is_attended(ticket) {
    RecentChats.add called
  } else {
    identical(@recent, old @recent)
  }

  now = Clock.monotonic()
  call = @desk.edit_value(desk => desk.end_call(ticket, now)) else return
  @paces.remove(ticket)
  @histories.remove(ticket)
  if call.chat is some(chat) {
    if chat.is_attended {
      @recent.edit_value(recent => recent.add(call.needs.topic, now - chat.started))
    }

    @outboxes.tell(edit tx, :agent(chat.agent), :ended(ticket))
  } else {
    @tally.edit_value(tally => tally.add_abandoned(call, now))
  }
}

fn State.take_agent_off_desk(edit self, edit tx: Tx, id: AgentId) {
  claim stays_in_chats(:agent(id), old self, self)

  // The agent leaves the desk, and each of their customers is told so. Nobody else is told
  // anything.
  claim not @desk.agents.has(id)
  claim every call in old @desk.calls {
    if call.is_with(id) {
      Outboxes.tell(client: :customer(call.ticket), notice: :requeued) called
    }
  }

  claim before Outboxes.tell(_, _, hearer, notice) {
    notice is :requeued and are_chatting(old @desk, :agent(id), hearer)
  }

  tickets = @desk.edit_value(desk => desk.sign_out(id))
  for at, ticket in tickets {
    invariant every told in tickets[..at] {
      Outboxes.tell(client: :customer(told), notice: :requeued) called
    }

    @outboxes.tell(edit tx, :customer(ticket), :requeued)
    @outboxes.forget_standing(:customer(ticket))
  }
}

// Starts every chat that can start now, and then tells everyone whose standing has changed.
pub fn State.hold_round(edit self, edit tx: Tx) {
  // Each round starts chats, and goes by the clock.
  claim State.start_chats called
  claim before State.start_chats(_, _, time) { last Clock.monotonic returned time }

  // Only starting a chat sends a history.
  claim never uses Outboxes.tell except [
    State.start_chats,
    State.take_off_desk,
    Outboxes.tell_standing,
  ]
  claim before Outboxes.tell_standing(_, _, _, standing) { standing is (:waiting(_) | :status(_)) }

  // A client who is too slow hears nothing more, but their connection lasts until they've read what
  // came before. So they can't keep their chats, or get new ones, until it closes.
  while @outboxes.next_overflowed() is some(client) {
    invariant every call in @desk.calls { call.is_waiting() or (old @desk.calls).has(call) }
    invariant no_chat_stopped_silently(old @desk, @desk)
    invariant every ticket: Ticket {
      if @histories.get(ticket) is some(history) {
        identical((old @histories).get(ticket), history)
      }
    }

    @take_off_desk(edit tx, client)
  }

  now = Clock.monotonic()
  @start_chats(edit tx, now)

  Standings { places, loads } = Standings.new(@desk, @recent, now)
  for ticket, place in places {
    @outboxes.tell_standing(edit tx, :customer(ticket), :waiting(place))
  }

  for id, load in loads { @outboxes.tell_standing(edit tx, :agent(id), :status(load)) }
}

fn State.start_chats(edit self, edit tx: Tx, now: MonotonicTime) {
  // Each new chat starts now, and nobody is left waiting for an agent who could take them.
  claim every call in @desk.calls {
    match call.chat {
      some(chat) => (old @desk.calls).has(call) or chat.started == now
      none => @desk.nobody_can_take(call, now)
    }
  }

  // Just the agents who are behind in reading count as that, and none of them gets a new chat.
  claim every id, agent in @desk.agents { agent.is_behind == (old @outboxes).is_behind(id) }
  claim every call in @desk.calls {
    if call.chat is some(chat) and not (old @desk.calls).has(call) {
      not (old @outboxes).is_behind(chat.agent)
    }
  }

  // Nobody is told anything but the two people in a chat that has just started.
  claim every Outboxes.tell(_, _, hearer, notice) returned _ {
    any call in @desk.calls {
      not (old @desk.calls).has(call) and introduces(self, call, hearer, notice)
    }
  }

  behind = Set.of(@desk.agents.keys().filter(id => @outboxes.is_behind(id)))
  @desk.edit_value(desk => desk.set_behind(behind))
  connected = @desk.edit_value(desk => desk.connect_waiting(now))
  for at, call in connected {
    invariant every done in connected[..at] { was_introduced(self, done) }

    @introduce(edit tx, call)
  }
}

fn State.introduce(edit self, edit tx: Tx, call: Call) {
  claim was_introduced(self, call) and identical(@desk, old @desk)
  claim identical(@histories, old @histories)
  claim every Outboxes.tell(_, _, hearer, notice) returned _ {
    introduces(self, call, hearer, notice)
  }

  chat = call.chat else panic("a call that was just connected has a chat")
  @tally.edit_value(tally => tally.add_answered(call, chat.started))
  @outboxes.tell(edit tx, :customer(call.ticket), :connected(@desk.agents[chat.agent].profile.name))
  history = @histories.at(call.ticket).kept
  @outboxes.tell(edit tx, :agent(chat.agent), :chat(call, chat.started - call.arrived, history))
}

pub fn State.report(self) -> Map<Text, TopicReport> {
  @tally.report(@desk.calls, Clock.monotonic())
}

pub fn State.has_output(self, client: Client) -> Bool { @outboxes.has_text(client) }

pub fn State.collect_output(edit self, client: Client) -> Outbox { @outboxes.collect(client) }
