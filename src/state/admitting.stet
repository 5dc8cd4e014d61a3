// Puts a new customer or agent on the desk.
part of state

pub fn State.call(
  edit self,
  edit tx: Tx,
  bell: Bell,
  needs: Needs,
  priority: Priority,
  address: Address,
) -> Client fails Refusal {
  // A normal call is refused if its address is at the limit, or else if just the kept places are
  // free. A priority call is refused only if none is.
  spec held = (old @desk.calls).count(call => call.priority is :normal and call.address == address)
  spec free = old @max_calls - old @desk.calls.size
  claim if priority is :normal and (old @calls_per_address) is some(limit) and held >= limit {
    fails Refusal.too_many_calls
  } else if free == 0 or (priority is :normal and free <= old @max_calls / 50) {
    fails Refusal.line_full
  } else {
    succeeds
      and @desk.calls.last() is some(call)
      and (call.priority, call.address) == (priority, address)
  }

  // Nobody is turned out to make room, and a refused call leaves no trace.
  claim @desk.calls.starts_with(old @desk.calls)
  claim if fails { identical(self, old self) }

  if priority is :normal and @is_at_limit(address) { fail Refusal.too_many_calls }
  if @desk.calls.size >= places_open_to(priority, @max_calls) { fail Refusal.line_full }
  now = Clock.monotonic()
  ticket = @desk.edit_value(desk => desk.arrive(needs, priority, now, address))
  @paces.put(ticket, Bucket.full(customer_pace, now))
  @histories.put(ticket, History.new(ticket))
  @outboxes.open(:customer(ticket), bell)
  @outboxes.tell(edit tx, :customer(ticket), :ticket(ticket))
  :customer(ticket)
}

fn State.is_at_limit(self, address: Address) -> Bool {
  limit = @calls_per_address else return false
  @desk.calls.count(call => call.priority is :normal and call.address == address) >= limit
}

// A sign-in replaces any earlier one by the same agent, whose connection may be dead without our
// knowing it yet. That also keeps one person from having two limits.
pub fn State.sign_in(edit self, edit tx: Tx, bell: Bell, profile: Profile) -> Client {
  if @desk.agent_named(profile.name) is some(earlier) {
    @send_away(edit tx, :agent(earlier), :replaced)
  }

  now = Clock.monotonic()
  id = @desk.edit_value(desk => desk.sign_in(profile, now))
  @outboxes.open(:agent(id), bell)
  @outboxes.tell(edit tx, :agent(id), :welcome(profile.name))
  :agent(id)
}
