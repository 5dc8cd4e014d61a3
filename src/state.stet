// The state that all connections share. A change runs on a draft, so if it fails or panics, the
// state stays as it was and the other connections carry on.
import shared_state { SharedState }
import ./desk { Desk, Ticket }
import ./policy { Needs, Policy }
import ./notice { Refusal }

const max_calls = 5000

pub shared port Shared = SharedState<State>

// The desk is frozen so that only the changes that edit it have to copy it.
pub type State { desk: Frozen<Desk> }

pub fn new(policy: Policy) -> SharedState<State> {
  shared_state.new(State { desk: Frozen.of(Desk.new(policy)) })
}

pub fn State.call(edit self, needs: Needs) -> Ticket fails Refusal {
  if @desk.calls.size >= max_calls { fail Refusal.line_full }
  now = Clock.monotonic()
  @desk.edit_value(desk => desk.arrive(needs, :normal, now))
}

pub fn State.hang_up(edit self, ticket: Ticket) {
  _ = @desk.edit_value(desk => desk.end_call(ticket))
}
