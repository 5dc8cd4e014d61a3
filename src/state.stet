// The state that all connections share, and who is told of each change to it. A change runs on a
// draft, so if it fails or panics, the state stays as it was and the other connections carry on.
// The rules for every change are here, and the changes themselves are in the parts.
import rate_limit { Bucket, BucketLimit }
import shared_state { SharedState, Table, Tx, Visitor }
import ./capacity { CallsPerAddress, places_open_to }
import ./command { AgentCommand, CustomerCommand }
import ./desk { Address, AgentId, Call, ChatLimit, Desk, Priority, Profile, Ticket, only_set_limit }
import ./estimate { RecentChats }
import ./history { Entry, History }
import ./menu { Menu }
import ./notice { Farewell, Message, Notice, Refusal }
import ./outbox { Bell, Client, Outbox, Outboxes }
import ./policy { Needs, Policy }
import ./report { Tally, TopicReport }
import ./standing { Standings }

part state/admitting, state/leaving, state/matching, state/obeying, state/terms

pub shared port Shared = SharedState<State>

// Everyone at the desk has an outbox. The large parts are frozen, so that only the changes that
// edit one have to copy it.
pub type State {
  max_calls: Size,
  calls_per_address: CallsPerAddress?,
  desk: Frozen<Desk>,
  tally: Frozen<Tally>,
  recent: Frozen<RecentChats> = Frozen.of(RecentChats.new()),
  outboxes: Outboxes = Outboxes.new(),
  paces: Table<Ticket, Bucket> = Table(),
  histories: Table<Ticket, History> = Table(),
}
  // However many normal calls come, they never hold the last fiftieth of the places.
  claim @desk.calls.size <= @max_calls
  claim @desk.calls.count(call => call.priority is :normal) + @max_calls / 50 <= @max_calls
  // No address has more normal calls than it's allowed.
  claim if @calls_per_address is some(limit) {
    every address: Address {
      @desk.calls.count(call => call.priority is :normal and call.address == address) <= limit
    }
  }
  // Each call has a history of its own, which ends with it.
  claim every ticket: Ticket {
    match @histories.get(ticket) {
      some(history) => history.ticket == ticket and is_at_desk(@desk, :customer(ticket))
      none => not is_at_desk(@desk, :customer(ticket))
    }
  }
  // Only a client's line changes a history, and it begins empty.
  claim every method except [handle_line, obey_customer, obey_agent, obey_transfer] {
    adds_no_entry(old self, self)
  }
  // A history is sent only as a chat starts, so start_chats's claims say who gets it.
  claim every method except [hold_round, start_chats, introduce] {
    before Outboxes.tell(_, _, _, notice) { notice is not :chat(_, _, _) }
  }
  // Whichever method starts a chat, both people in it are told.
  claim every method {
    every call in @desk.calls {
      call.is_waiting() or call.has_same_chat_in(old @desk.calls) or was_introduced(self, call)
    }
  }
  // Whichever method stops a chat, the person who is left in it is told.
  claim every method { no_chat_stopped_silently(old @desk, @desk) }
  // A wait and a breather both start at the clock's time.
  claim every method {
    before Desk.arrive(_, _, _, time, _) { last Clock.monotonic returned time }
  }
  claim every method {
    before Desk.end_call(_, _, time) { last Clock.monotonic returned time }
  }
  claim every method {
    before Desk.transfer(_, _, _, time) { last Clock.monotonic returned time }
  }
  // Only an agent's command transfers a call.
  claim every method except [handle_line, obey_agent, obey_transfer] { Desk.transfer never called }
  // Only an agent's command changes a limit.
  claim every method except [handle_line, obey_agent, obey_limit] { Desk.set_limit never called }
  // Only an agent's command makes a chat attended.
  claim every method except [handle_line, obey_agent, obey_end, attend] { Desk.attend never called }
  // Only a client's line leads to a message, so handle_line's claims cover every one.
  claim every method except [handle_line, obey_customer, obey_agent] {
    before Outboxes.tell(_, _, _, notice) { notice is not (:from_customer(_, _) | :from_agent(_)) }
  }

fn State.visit_tables(edit self, edit visitor: Visitor) {
  @outboxes.visit(edit visitor)
  @paces.visit(edit visitor)
  @histories.visit(edit visitor)
}

pub fn new(
  policy: Policy,
  topics: [Text],
  max_calls: Size,
  calls_per_address: CallsPerAddress?,
) -> SharedState<State> {
  state = State {
    max_calls,
    calls_per_address,
    desk: Frozen.of(Desk.new(policy)),
    tally: Frozen.of(Tally.new(topics)),
  }

  shared_state.new(state, State.visit_tables)
}

pub fn State.report(self) -> Map<Text, TopicReport> {
  @tally.report(@desk.calls, Clock.monotonic())
}

pub fn State.has_output(self, client: Client) -> Bool { @outboxes.has_output(client) }

pub fn State.collect_output(edit self, client: Client) -> Outbox { @outboxes.collect(client) }
