// The calls that are at the desk.
import ./policy { Needs }

// A call's number. Tickets count up from 1 in order of arrival.
pub type Ticket = distinct Int

pub data Call { ticket: Ticket, needs: Needs, arrived: MonotonicTime }

pub type Desk { pub readonly calls: List<Call> = [], tickets_issued: Int = 0 }

pub fn Desk.new() -> Desk { Desk {} }

pub fn Desk.arrive(edit self, needs: Needs, now: MonotonicTime) -> Ticket {
  @tickets_issued += 1
  ticket = Ticket(@tickets_issued)
  @calls.push(Call { ticket, needs, arrived: now })
  ticket
}

// Removes a call and returns it, or returns none if it has already ended.
pub fn Desk.end_call(edit self, ticket: Ticket) -> Call? {
  at = try @calls.find_where(call => call.ticket == ticket)
  @calls.remove(at)
}
