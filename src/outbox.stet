// What each client has yet to be sent. Only a client's own task writes to its socket, so its lines
// stay in order and a slow reader delays nobody else.
import shared_state { Queue, Table, Tx, Visitor }
import tasks
import ./desk { AgentId, Ticket }
import ./notice { Notice }

// A client whose outbox has this much is too slow, and is told `bye`.
const max_outbox_size = 1 << 20

// An agent whose outbox has this much is behind. She gets no new chat, and no more from a customer
// who has their share in it. So customers can't fill it: the most that can follow is one round's 20
// histories, of about 13 KB each, and 20 shares with one more message each, which is under 500 KB.
const behind_size = 256 << 10
const customer_share = 8192

pub type Client = customer(Ticket) | agent(AgentId)

// Each connection has a bell of its own, which is rung when a line is added to its outbox.
pub type Bell = tasks.Notify

// The pieces are sent first, and then the text. If `is_last` is set, that ends with a `bye`, and
// the connection closes once it's sent.
pub data Outbox {
  pieces: List<Frozen<Text>> = [],
  text: Text = "",
  is_last: Bool = false,
  bytes_from: Map<Ticket, Int> = Map(),  // The size of each customer's `message` lines in it.
}

pub spec fn Outbox.bytes(self) -> [u8] {
  @pieces.flat_map(piece => piece.value.bytes) + @text.bytes
}

fn Outbox.size(self) -> Int {
  claim result == @bytes().size

  @pieces.sum(piece => piece.value.size) + @text.size
}

// A history is shared and not copied, or a round that starts thousands of chats could need more
// memory than there is, and then so would every round after it.
fn Outbox.add(edit self, notice: Notice) {
  line = notice.line()
  @text.add(line)
  if notice is :from_customer(ticket, _) { @bytes_from.get_or_insert(ticket, 0) += line.size }
  if notice is :chat(_, _, history) {
    @pieces.push(Frozen.of(replace(edit @text, "")))
    @pieces.push(history.lines)
  }
}

pub type Outboxes {
  by_client: Table<Client, Outbox> = Table(),
  bells: Table<Client, Bell> = Table(),
  clients: Table<Bell, Client> = Table(),
  standings_told: Table<Client, Notice> = Table(),
  overflowed: Queue<Client> = Queue(),
}

pub fn Outboxes.new() -> Outboxes { Outboxes {} }

pub fn Outboxes.visit(edit self, edit visitor: Visitor) {
  @by_client.visit(edit visitor)
  @bells.visit(edit visitor)
  @clients.visit(edit visitor)
  @standings_told.visit(edit visitor)
  @overflowed.visit(edit visitor)
}

pub fn Outboxes.open(edit self, client: Client, bell: Bell) {
  @by_client.put(client, Outbox {})
  @bells.put(client, bell)
  @clients.put(bell, client)
}

pub fn Outboxes.client_with(self, bell: Bell) -> Client? { @clients.get(bell) }

pub fn Outboxes.remove(edit self, client: Client) {
  @by_client.remove(client)
  @clients.remove(@bells.at(client))
  @bells.remove(client)
  @forget_standing(client)
}

pub spec fn Outboxes.of(self, client: Client) -> Outbox? { @by_client.get(client) }

pub fn Outboxes.has_output(self, client: Client) -> Bool { @by_client.at(client).size() > 0 }

pub fn Outboxes.is_closing(self, client: Client) -> Bool { @by_client.at(client).is_last }

pub fn Outboxes.is_behind(self, id: AgentId) -> Bool {
  claim @of(:agent(id)) is some(outbox) and result == (outbox.bytes().size >= 262_144)

  @by_client.at(:agent(id)).size() >= behind_size
}

pub fn Outboxes.has_room_for(self, id: AgentId, sender: Ticket) -> Bool {
  not @is_behind(id) or (@by_client.at(:agent(id)).bytes_from.get(sender) else 0) < customer_share
}

pub fn Outboxes.tell(edit self, edit tx: Tx, client: Client, notice: Notice) {
  claim every other: Client { other == client or @of(other) == (old self).of(other) }

  // The line goes at the end of their outbox, unless they've been told goodbye or are too slow. A
  // `chat` line has its whole history straight after it.
  claim if (old self).of(client) is some(was) and not was.is_last and was.bytes().size < 1 << 20 {
    @of(client) is some(outbox)
      and outbox.bytes()
        == was.bytes() + notice.line().bytes + match notice {
          :chat(_, _, history) => history.lines.value.bytes
          else => []
        }
  }

  if @is_closing(client) { return }
  edit outbox = @by_client.at_to_edit(client)
  is_full = outbox.size() >= max_outbox_size
  if is_full { outbox.add(:bye(:too_slow)) } else { outbox.add(notice) }
  outbox.is_last = is_full or notice is :bye(_)
  if is_full { @overflowed.push_back(client) }
  tx.wake_all(@bells.at(client))
}

// Returns, just once, each client who has been told `bye too_slow`.
pub fn Outboxes.next_overflowed(edit self) -> Client? { @overflowed.pop_front() }

// Tells a client where they stand, unless that's what they were last told.
pub fn Outboxes.tell_standing(edit self, edit tx: Tx, client: Client, standing: Notice) {
  if @standings_told.get(client) == standing { return }
  @standings_told.put(client, standing)
  @tell(edit tx, client, standing)
}

pub fn Outboxes.forget_standing(edit self, client: Client) { @standings_told.remove(client) }

pub fn Outboxes.collect(edit self, client: Client) -> Outbox {
  claim result == (old self).of(client)
  claim every other: Client { other == client or @of(other) == (old self).of(other) }

  replace(edit @by_client.at_to_edit(client), Outbox {})
}
