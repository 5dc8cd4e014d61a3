// Takes the state through long random days, and compares every line that anyone is sent, and the
// supervisor's figures, with what README.md and NOTES.md say they should be.
import random { Rng }
import tasks
import /test/draws { draw }
import ./model { Model, ModelAgent, ModelCall }
import ./outbox { pad }
import ./policy { Level, Skills }
import ./samples { billing, home, new_desk, profile, usual_menu }

const topics: List<Text> = ["billing", "tech"]
const languages: List<Text> = ["en", "es"]

fn new_state(
  max_calls: Size,
  calls_per_address: CallsPerAddress? = none,
  policy: Policy = new_desk().policy,
) -> State {
  State {
    max_calls,
    calls_per_address,
    desk: Frozen.of(Desk.new(policy)),
    tally: Frozen.of(Tally.new(topics)),
  }
}

// A connection, with the text that it should be sent next.
data Peer {
  client: Client,
  bell: Bell,
  due: Text = "",
  standing: Text = "",
  is_closing: Bool = false,
  is_stalled: Bool = false,
}

// The end of a `history` line, and how many of its bytes count toward the limit.
data Said { words: Text, size: Int }

type Day {
  state: State,
  model: Model,
  peers: List<Peer> = [],
  addresses: Map<Int, Address> = Map(),
  answered: Map<Int, (Text, Duration)> = Map(),  // Each has the call's topic and wait.
  abandoned: Map<Int, (Text, Duration)> = Map(),
  transferred_from: List<Text> = [],
  paid_until: Map<Int, Duration> = Map(),  // Each message uses up half a second.
  said: Map<Int, List<Said>> = Map(),      // All that was ever said in each call.
}

fn customer(ticket: Int) -> Client { :customer(Ticket(ticket)) }

fn agent(id: Int) -> Client { :agent(AgentId(id)) }

fn seconds(duration: Duration?) -> Text { duration.map(known => "{known / 1s}") else "none" }

fn Day.peer(self, client: Client) -> edit Peer {
  @peers.first_where(peer => peer.client == client) else panic("they have no connection")
}

fn Day.owe(edit self, client: Client, line: Str) {
  edit peer = @peer(client)
  if not peer.is_closing { peer.due.add("{line}\n") }
}

fn Day.owe_standing(edit self, client: Client, line: Str) {
  if replace(edit @peer(client).standing, line) != line { @owe(client, line) }
}

fn Day.leave(edit self, client: Client, is_ended_by_agent: Bool = false) {
  match client {
    :customer(ticket) => {
      call = @model.end_call(Int(ticket), is_ended_by_agent) else return
      if call.agent is some(id) {
        @owe(agent(id), "ended {call.ticket}")
      } else {
        @abandoned[call.ticket] = (call.needs.topic, @model.now - call.arrived)
      }
    }
    :agent(id) => for ticket in @model.sign_out(Int(id)) {
      @owe(customer(ticket), "requeued")
      @peer(customer(ticket)).standing = ""
    }
  }
}

fn Day.dismiss(edit self, client: Client, reason: Str) {
  @leave(client, is_ended_by_agent: reason == "chat_ended")
  @owe(client, "bye {reason}")
  @peer(client).is_closing = true
}

fn Day.refusal(self, is_urgent: Bool, address: Address) -> Refusal? {
  held = @model.calls.count(call => not call.is_urgent and @addresses[call.ticket] == address)
  if not is_urgent and @state.calls_per_address == held { return :too_many_calls }

  kept = if is_urgent { 0 } else { @state.max_calls / 50 }
  if @model.calls.size + kept >= @state.max_calls { :line_full } else { none }
}

fn Day.call(edit self, edit tx: Tx, needs: Needs, is_urgent: Bool, address: Address) {
  bell = Bell.new()
  priority: Priority = if is_urgent { :high } else { :normal }
  client = @state.call(edit tx, bell, needs, priority, address) catch refusal {
    expect @refusal(is_urgent, address) == refusal
    return
  }

  expect @refusal(is_urgent, address) is none
  ticket = @model.arrive(needs, is_urgent)
  expect client == customer(ticket)
  @addresses[ticket] = address
  @peers.push(Peer { client, bell, due: "ticket {ticket}\n" })
}

fn Day.sign_in(edit self, edit tx: Tx, profile: Profile) {
  for earlier in @model.agents.filter(other => other.profile.name == profile.name) {
    @dismiss(agent(earlier.id), "replaced")
  }

  bell = Bell.new()
  client = agent(@model.sign_in(profile))
  expect @state.sign_in(edit tx, bell, profile) == client
  @peers.push(Peer { client, bell, due: "welcome {profile.name}\n" })
}

fn Day.remember(edit self, ticket: Int, speaker: Str, text: Str) {
  @said.get_or_insert(ticket, []).push(Said { words: "{speaker} {text}".trim(), size: text.size })
}

fn Day.history(self, ticket: Int) -> List<Text> {
  all = @said.get(ticket) else return []
  var kept = min(all.size, 50)
  while all.last_items(kept).sum(said => said.size) > 8192 { kept -= 1 }

  skipped: List<Text> = if kept < all.size { ["skipped {all.size - kept}"] } else { [] }
  skipped + all.last_items(kept).map(said => said.words)
}

fn Day.is_behind(self, id: Int) -> Bool { @peer(agent(id)).due.size >= 262_144 }

fn Day.unread_from(self, ticket: Int, id: Int) -> Int {
  @peer(agent(id)).due
    .lines()
    .filter(line => line.starts_with("message {ticket} "))
    .sum(line => line.size + 1)
}

// An agent stops reading, with one long line that puts them close to being behind, or starts again.
fn Day.toggle_stall(edit self, client: Client, unread: Size) {
  edit peer = @peer(client)
  peer.is_stalled = not peer.is_stalled
  if peer.is_stalled and not peer.is_closing {
    peer.due.add(pad(edit @state.outboxes, client, unread))
  }
}

// Each of these two returns the reply to a line.
fn Day.customer_sends(edit self, ticket: Int, line: Str) -> Text {
  match line.cut(' ') {
    ("say", some(text)) => {
      hearer = @model.calls.first_where(call => call.ticket == ticket)?.agent
      if hearer is some(id) and @is_behind(id) and @unread_from(ticket, id) >= 8192 {
        return "error too_fast"
      }

      paid_until = max(@paid_until.get(ticket) else 0s, @model.now) + 500ms
      if paid_until > @model.now + 10s { return "error too_fast" }
      @paid_until[ticket] = paid_until
      @remember(ticket, "customer", text)
      if hearer is some(id) { @owe(agent(id), "message {ticket} {text}") }
    }
    ("quit", none) => @dismiss(customer(ticket), "quit")
    else => return "error bad_command"
  }

  "ok"
}

fn Day.agent_sends(edit self, id: Int, line: Str) -> Text {
  name = @model.agents.first_where(other => other.id == id)?.profile.name else panic("no agent")
  chats = @model.calls.filter(call => call.agent == id)
  own = Map.of(chats, call => ("{call.ticket}", call.ticket))
  match line.words().list() {
    ["say", number, text] => {
      ticket = own.get(number) else return "error no_such_chat"
      @owe(customer(ticket), "message {text}")
      @remember(ticket, "agent {name}", text)
      @model.spoken_in.add((ticket, id))
    }
    ["say", number] if number.to_int() is not none => return "error bad_message"
    ["end", number] =>
      @dismiss(customer(own.get(number) else return "error no_such_chat"), "chat_ended")
    ["transfer", number, topic, ..] => {
      if not topics.has(topic) { return "error unknown_topic" }
      ticket = own.get(number) else return "error no_such_chat"
      old_topic =
        chats.first_where(call => call.ticket == ticket)?.needs.topic else panic("no call")
      if topic == old_topic { return "error same_topic" }
      @model.transfer(ticket, topic)
      @transferred_from.push(old_topic)
      @remember(ticket, "transfer {name} {old_topic}", line.words().get(3) else "")
      @owe(agent(id), "ended {ticket}")
      @owe(customer(ticket), "transferred {topic}")
      @peer(customer(ticket)).standing = ""
    }
    ["limit", word] => {
      limit = word.to_int() else return "error bad_limit"
      if limit < 1 or limit > 20 { return "error bad_limit" }
      if not @model.set_limit(id, limit) { return "error too_many_chats" }
    }
    ["pause"] => @model.set_paused(id, true)
    ["resume"] => @model.set_paused(id, false)
    ["quit"] => @dismiss(agent(id), "quit")
    else => return "error bad_command"
  }

  "ok"
}

fn Day.send(edit self, edit tx: Tx, client: Client, line: Str) {
  @state.handle_line(edit tx, client, line, usual_menu)
  if @peer(client).is_closing { return }
  reply = match client {
    :customer(ticket) => @customer_sends(Int(ticket), line)
    :agent(id) => @agent_sends(Int(id), line)
  }

  @owe(client, reply)
}

// Empties an outbox, and returns it with its pieces joined to its text.
fn State.collect_text(edit self, client: Client) -> Outbox {
  outbox = @collect_output(client)
  text = outbox.pieces.map(piece => piece.value).join("") + outbox.text
  Outbox { text, is_last: outbox.is_last }
}

fn Day.disconnect(edit self, edit tx: Tx, peer: Peer) {
  expect @state.collect_text(peer.client) == Outbox { text: peer.due, is_last: peer.is_closing }
  for _ in 0..2 { @state.disconnect(edit tx, peer.bell) }
  @leave(peer.client)
  @peers.retain(other => other.client != peer.client)
}

fn Day.introduce(edit self, call: ModelCall) {
  helper = @model.agents.first_where(other => call.agent == other.id) else panic("no agent")
  waited = @model.now - call.arrived
  priority = if call.is_urgent { "high" } else { "normal" }
  _ = @answered.get_or_insert(call.ticket, (call.needs.topic, waited))
  @owe(customer(call.ticket), "connected {helper.profile.name}")
  @owe(
    agent(helper.id),
    "chat {call.ticket} topic={call.needs.topic} language={call.needs.language}"
      + " priority={priority} waited={seconds(waited)}",
  )

  for words in @history(call.ticket) { @owe(agent(helper.id), "history {call.ticket} {words}") }
}

// The estimate is the real one. This checks only whether there should be one, and its rounding.
fn Day.place(self, call: ModelCall, estimate: Duration?) -> Text {
  line = @model.line().filter(other => other.needs == call.needs)
  position = (line.find(call) else panic("they aren't waiting")) + 1
  team = @model.agents.filter(other => not other.is_paused and @model.suits(other, call.needs))
  empty_seats = team.sum(other => other.profile.limit - @model.chat_count(other.id))
  rivals = @model.line().filter(other => team.any(helper => @model.suits(helper, other.needs)))
  rivals_ahead = rivals.find(call) else rivals.size
  has_a_chat_counted = not @model.chat_lengths.is_empty()

  // In between, it depends on whether the calls ahead in other lines go to these agents or others.
  if team.is_empty() or (position > empty_seats and not has_a_chat_counted) {
    expect estimate is none
  } else if rivals_ahead < empty_seats or has_a_chat_counted {
    expect estimate is not none
  }

  // With no breather, chats that took no time make an estimate of zero.
  least = if @model.policy.breather == 0s { 0s } else { 10s }
  if estimate is some(wait) { expect wait >= least and wait % 10s == 0s }
  "waiting position={position} level={@model.bar(call)} estimate={seconds(estimate)}"
}

table status_word(is_paused: Bool, is_resting: Bool, is_full: Bool) -> Str {
  true  | _     | _     => "paused"
  false | true  | _     => "resting"
  false | false | true  => "full"
  false | false | false => "ready"
}

fn Day.status(self, helper: ModelAgent) -> Text {
  (chats, limit) = (@model.chat_count(helper.id), helper.profile.limit)
  is_full = chats == limit or @model.behind.has(helper.id)
  word = status_word(helper.is_paused, @model.is_resting(helper), is_full)
  waiting = @model.line().count(call => @model.suits(helper, call.needs))
  "status {word} chats={chats}/{limit} waiting={waiting}"
}

fn Day.hold_round(edit self, edit tx: Tx) {
  @state.hold_round(edit tx)
  @model.behind = Set.of(@model.agents.map(helper => helper.id).filter(id => @is_behind(id)))
  chosen = @state.desk.calls.filter_map(call => (Int(call.ticket), Int(try call.chat?.agent)))
  for call in @model.hold_round(Map.of_pairs(chosen)) { @introduce(call) }

  places = Standings.new(@state.desk, @state.recent, Clock.monotonic()).places
  for call in @model.line() {
    @owe_standing(customer(call.ticket), @place(call, places[Ticket(call.ticket)].estimate))
  }

  for helper in copy @model.agents { @owe_standing(agent(helper.id), @status(helper)) }
}

fn figures(name: Str, outcomes: Map<Int, (Text, Duration)>, topic: Str) -> Text {
  waits = outcomes.values().filter(outcome => outcome.0 == topic).map(outcome => outcome.1)
  average = if waits.is_empty() { "none" } else { seconds(waits.sum() / waits.size) }
  "{name}={waits.size} {name}_after={average}"
}

fn Day.report_line(self, topic: Str) -> Text {
  calls = @model.calls.filter(call => call.needs.topic == topic)
  waits = calls.filter(call => call.agent is none).map(call => @model.now - call.arrived)
  "topic {topic} waiting={waits.size} longest_wait={seconds(waits.max())}"
    + " chatting={calls.size - waits.size}"
    + " {figures("answered", @answered, topic)} {figures("abandoned", @abandoned, topic)}"
    + " transferred={@transferred_from.count(old_topic => old_topic == topic)}\n"
}

// A connection that's closing is left unread until it ends, so that it can still send lines.
fn Day.compare(edit self) {
  for edit peer in @peers {
    if peer.is_closing or peer.is_stalled { continue }
    expect @state.has_output(peer.client) == (peer.due != "")
    expect @state.collect_text(peer.client) == Outbox { text: replace(edit peer.due, "") }
  }

  expect @state.report().map((topic, report) => Notice.topic(topic, report).line())
    == topics.map(topic => @report_line(topic))
  for topic in topics {
    expect @state.recent.typical_length(topic) == @model.typical_length(topic)
  }
}

fn draw_levels(edit rng: Rng, names: [Text]) -> Map<Text, Level> {
  Map.of(rng.sample(names, rng.between(1, names.size)), name => (name, rng.between(1, 5)))
}

// Anyone may send any kind of line, and an agent's are often about someone else's ticket.
fn Day.draw_line(self, edit rng: Rng) -> Text {
  tickets = @model.calls.filter(call => call.agent is not none).map(call => call.ticket)
  ticket = draw(edit rng, tickets + [rng.between(1, @model.last_ticket + 1)])
  text = "secret{rng.below(1000)}" + "é".repeat(draw(edit rng, [0, 0, 200, 1000]))
  topic = if rng.chance(0.1) { "sales" } else { draw(edit rng, topics) }
  draw(edit rng, [
    "say {text}",
    "say {ticket} {text}",
    "say {ticket}",
    "end {ticket}",
    "transfer {ticket} {topic}",
    "transfer {ticket} {topic} {text}",
    "limit {draw(edit rng, [0, 1, 1, 1, 2, 3, 20, 21])}",
    "pause",
    "resume",
    "quit",
  ])
}

fn Day.take_step(edit self, edit rng: Rng) {
  var tx = Tx.for_test()
  match rng.below(21) {
    0..=2 => {
      needs = Needs { topic: draw(edit rng, topics), language: draw(edit rng, languages) }
      @call(edit tx, needs, is_urgent: rng.chance(0.3), address: Address(u64(rng.below(3))))
    }
    3 => {
      skills = Skills {
        topics: draw_levels(edit rng, topics),
        languages: draw_levels(edit rng, languages),
      }

      @sign_in(edit tx, Profile { name: "agent{rng.below(5)}", limit: rng.between(1, 3), skills })
    }
    4..=11 => {
      is_agent = rng.chance(0.5)
      peer = rng.choice(@peers.filter(other => (other.client is :agent(_)) == is_agent)) else return
      line = @draw_line(edit rng)
      for _ in 0..draw(edit rng, [1, 1, 1, 22]) { @send(edit tx, peer.client, line) }
    }
    12 => @disconnect(edit tx, rng.choice(@peers) else return)
    13..=15 => {
      pause = draw(edit rng, [250ms, 1s, 5s, 10s, 30s])
      _ = tasks.sleep(pause)
      @model.now += pause
    }
    16 => {
      peer = rng.choice(@peers.filter(other => other.client is :agent(_))) else return
      @toggle_stall(peer.client, draw(edit rng, [250_000, 262_143, 262_144]))
    }
    else => @hold_round(edit tx)
  }
}

test "everyone is sent just the lines that a plain model says" (seed: u64) {
  var rng = random.new(seed), tx = Tx.for_test()
  policy = Policy {
    step: 5s * rng.below(4),
    language_level: rng.between(1, 5),
    breather: 5s * rng.below(4),
  }

  // The second desk is small enough that its limits are often reached.
  state =
    each(new_state(5000, none, policy), new_state(rng.between(1, 8), rng.between(1, 3), policy))
  var day = Day { state, model: Model { policy } }
  for _ in 0..200 {
    day.take_step(edit rng)
    day.compare()
  }

  for peer in copy day.peers {
    day.disconnect(edit tx, day.peer(peer.client))
    expect day.state.outboxes.client_with(peer.bell) is none
  }

  day.compare()
  expect day.state.paces.is_empty() and day.state.histories.is_empty()
}

test "histories can put an agent behind, and each comes whole" {
  var state = new_state(5000), tx = Tx.for_test()
  ann = state.sign_in(edit tx, Bell.new(), profile(level: 5))
  for _ in 0..140 {
    caller = state.dial(:normal)
    for _ in 0..4 {
      state.handle_line(edit tx, caller, "say {"x".repeat(2000)}", usual_menu)
    }

    state.hold_round(edit tx)
    state.handle_line(edit tx, caller, "quit", usual_menu)
  }

  text = state.collect_text(ann).text
  expect text.ends_with("status full chats=0/1 waiting=1\n")
  expect 256 << 10 <= text.size < (256 << 10) + 9000
  expect text.count("\nhistory ") == 4 * text.count("\nchat ")
}

test "an agent who is too slow drops at once, and their customers return to their places" {
  var state = new_state(5000), tx = Tx.for_test()
  bell = Bell.new()
  ann = state.sign_in(edit tx, bell, profile(level: 5, limit: 3))
  callers = List.filled_by(2, _ => state.dial(:normal))
  state.hold_round(edit tx)
  while not state.outboxes.is_closing(ann) { state.handle_line(edit tx, ann, "", usual_menu) }

  // Her connection is still open, and she had a seat to spare.
  late = state.dial(:normal)
  state.hold_round(edit tx)
  for at, caller in callers {
    expect state.collect_text(caller).text
      .ends_with("requeued\nwaiting position={at + 1} level=5 estimate=none\n")
  }

  expect state.collect_text(late).text == "ticket 3\nwaiting position=3 level=5 estimate=none\n"

  // When it does close, that doesn't disturb the new chat.
  _ = state.sign_in(edit tx, Bell.new(), profile(level: 5, name: "bob"))
  state.hold_round(edit tx)
  expect state.collect_text(ann).text.ends_with("error bad_command\nbye too_slow\n")
  state.disconnect(edit tx, bell)
  expect state.collect_text(callers[0]).text == "connected bob\n"
}

// Returns whether the message got `ok`.
fn State.say(edit self, caller: Client, text: Str) -> Bool {
  var tx = Tx.for_test()
  _ = @collect_output(caller)
  @handle_line(edit tx, caller, "say {text}", usual_menu)
  @collect_text(caller).text == "ok\n"
}

test "a customer is refused just once their agent is behind and has 8,192 bytes of theirs" {
  (unread, sent) = (each(262_143, 262_144), each(8191, 8192))
  var state = new_state(5000), tx = Tx.for_test()
  ann = state.sign_in(edit tx, Bell.new(), profile(level: 5, limit: 2))
  (caller, other) = (state.dial(:normal), state.dial(:normal))
  state.hold_round(edit tx)
  _ = state.collect_output(ann)
  for size in [2000, 2000, 2000, 2000, sent - 8000] {
    expect state.say(caller, "x".repeat(size - "message 1 \n".size))
  }

  _ = pad(edit state.outboxes, ann, unread - sent)
  expect state.say(caller, "hi") == (unread < 262_144 or sent < 8192)
  for _ in 0..20 { expect not state.say(caller, "hi") }
  expect state.say(other, "hi")

  // The refusals used none of their pace.
  _ = state.collect_output(ann)
  for _ in 0..14 { expect state.say(caller, "hi") }
}

// Her outbox is emptied whenever she has read all that it last had.
test "whatever customers do, an agent who reads 125 KB a second stays, and misses nothing" {
  set_time_limit(120s)
  var rng = random.new(each(0..24)), state = new_state(5000), tx = Tx.for_test()
  ann = state.sign_in(edit tx, Bell.new(), profile(level: 5, limit: draw(edit rng, [2, 5, 20, 20])))
  modest = state.dial(:normal)
  state.hold_round(edit tx)

  (burst, leaving) = (draw(edit rng, [4, 20, 20]), draw(edit rng, [0.0, 0.2, 1.0]))
  var strangers = List<Client>(), unread = 0, passed_on = 0, received = 0
  for round in 0..48 {
    while strangers.size < 25 { strangers.push(state.dial(:normal)) }
    for stranger in copy strangers {
      is_chatting = stranger is :customer(ticket) and state.desk.agent_of(ticket) is not none
      if not is_chatting and rng.chance(0.8) { continue }
      for _ in 0..if is_chatting { burst } else { 4 } {
        if not state.say(stranger, "x".repeat(draw(edit rng, [160, 2044, 2044, 2044]))) { break }
        if is_chatting { passed_on += 1 }
      }

      if is_chatting and rng.chance(leaving) {
        state.handle_line(edit tx, stranger, "quit", usual_menu)
        strangers.retain(other => other != stranger)
      }
    }

    if round % 4 == 0 {
      expect state.say(modest, "x".repeat(500))
      passed_on += 1
    }

    state.hold_round(edit tx)
    _ = tasks.sleep(250ms)
    unread -= 125_000 / 4
    if unread <= 0 or round == 47 {
      outbox = state.collect_text(ann)
      expect not outbox.is_last
      unread = outbox.text.size
      received += outbox.text.lines().count(line => line.starts_with("message "))
    }
  }

  expect received == passed_on
}

fn State.dial(edit self, priority: Priority) -> Client fails Refusal {
  var tx = Tx.for_test()
  @call(edit tx, Bell.new(), billing, priority, home)
}

test "a line that's full of normal calls still has places for priority" {
  (places, normal_places) = each((5000, 4900), (875, 858), (50, 49), (49, 49))
  var state = new_state(places), tx = Tx.for_test()
  for ticket in 1..=normal_places { expect state.dial(:normal) == customer(ticket) }
  expect state.dial(:normal) fails :line_full
  for ticket in normal_places + 1..=places { expect state.dial(:high) == customer(ticket) }
  expect state.dial(:high) fails :line_full

  state.handle_line(edit tx, customer(1), "quit", usual_menu)
  if normal_places < places { expect state.dial(:normal) fails :line_full }
  expect state.dial(:high) == customer(places + 1)
}
