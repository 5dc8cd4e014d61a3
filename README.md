# Support Chat Waiting Line

This is a TCP server for a support desk. It connects customers to agents by skill, and carries their chats. A customer holds out for an expert at first, and accepts a less expert agent as the wait grows. An agent can transfer a chat to another topic, and its history follows it. Everyone is told where they stand, and a supervisor can see the waits and the abandoned calls by topic.

## Running it

Build the server and start it, from the top of this project:

    stet build
    export AGENT_TOKENS=ann:ann-0123456789abcdef,bob:bob-0123456789abcdef
    export SUPERVISOR_TOKENS=sue:sue-0123456789abcdef
    export PRIORITY_CODES=gold:gold-0123456789abcdef    # optional
    tmp/main --listen 127.0.0.1:7000 --topics billing,tech --languages en,es

Then run `nc 127.0.0.1 7000` in two more terminals, one for an agent and one for a customer. Type the lines that are marked with `>`, without the mark, from the top down. The server waits a minute for each client's first line.

    AGENT                                           CUSTOMER
    hello topics=billing,tech languages=en,es       hello topics=billing,tech languages=en,es
    > agent ann-0123456789abcdef 2 billing=4 en=5
    welcome ann
    status ready chats=0/2 waiting=0
                                                    > call billing en
                                                    ticket 1
    status ready chats=0/2 waiting=1                waiting position=1 level=5 estimate=30
                                                    waiting position=1 level=5 estimate=20
                                                    waiting position=1 level=5 estimate=10
    chat 1 topic=billing language=en priority=normal waited=30
    status ready chats=1/2 waiting=0                connected ann
                                                    > say I was charged twice
    message 1 I was charged twice                   ok
    > say 1 I've refunded it
    ok                                              message I've refunded it
    > end 1
    ended 1                                         bye chat_ended
    ok
    status resting chats=0/2 waiting=0

Ann signs in for up to two chats, with level 4 of 5 in billing. So the customer holds out for an expert for 30 seconds before they accept her. Once she has ended the chat, she rests for 15 seconds. Ctrl-C stops the server.

### Running it for real

Use random tokens and priority codes of your own, of 16 bytes or more, since guesses that come through a proxy or from a private network aren't slowed down. The server doesn't encrypt, so put a TLS proxy in front of it on a network that you don't trust. A connection that dies silently is noticed within 200 seconds, but behind a proxy, it's the proxy that has to notice. The server saves nothing, so a restart ends every call, and the supervisor's figures start again.

| Option | Default | Meaning |
|-|-|-|
| `--step` | `30s` | Levels run from 1 to 5. The level needed in a topic starts at 5, and drops by one each step. |
| `--language-level` | `3` | The level needed in the customer's language, which never drops. |
| `--breather` | `15s` | How long an agent gets no new chat, after each one that they spoke in, ended or transferred. |
| `--connection-kb` | `128` | The memory to allow for each connection, which is enough for a client that floods the server. With less, more connections fit, but such clients can use up the memory and get others disconnected. |
| `--calls-per-address` | no limit | How many normal calls one address may have, waiting or chatting, from 1 up. Priority calls, agents and supervisors are neither counted nor limited. |

One address is one IPv4 address, or one IPv6 /48 network, as the server sees it. Everyone in an office shares one, and so does everyone who comes through a proxy, so behind a TLS proxy `--calls-per-address` limits all of your customers together.

A full line is 5,000 calls, waiting or chatting. It needs a memory limit of about 2 GB, and a hard limit of about 8,500 open files. It usually uses under 100 MB, and about 150 MB if every call has a full history. With lower limits, the line is shorter, and the server says so when it starts. If you trust your clients, `--connection-kb 20` fits a full line in 256 MB, histories and all. The last fiftieth of the places, which is 100 of 5,000, is kept for calls with a priority code.

## The protocol

Both sides send lines of UTF-8. The server begins with `hello topics=… languages=…`, and the client's first line says who they are. A customer then gets `ticket N`, and an agent or a supervisor gets `welcome NAME`. A call has high priority if it comes with one of the priority codes. Four times a second, the server holds a *round*, in which it starts chats and tells people where they stand.

| Who | First line | Then |
|-|-|-|
| Customer | `call TOPIC LANGUAGE [PRIORITY_CODE]` | `say TEXT` (waiting or chatting), `quit` |
| Agent | `agent TOKEN CHAT_LIMIT NAME=LEVEL…`, with at least one topic and one language | `say TICKET TEXT`, `end TICKET`, `transfer TICKET TOPIC [NOTE]`, `limit CHAT_LIMIT`, `pause` (take no new chats), `resume`, `quit` |
| Supervisor | `supervisor TOKEN` | `report`, `quit` |

A first line that's refused gets `error REASON`, and the connection closes. Each later line gets `ok` or `error REASON`, except that `quit` gets `bye quit`. After a `say`, `ok` means that the message was accepted, and is in the call's history, but not that it was read. A client needn't wait for replies: every whole line that reaches the server is carried out before a close counts as `quit`. Times are in seconds, or `none`.

A client's line may have 2,048 bytes, not counting its ending. A longer one gets one `error line_too_long` and has no other effect, unless it's the client's first, which gets `bye line_too_long`.

| To | Line | Meaning |
|-|-|-|
| Customer | `waiting position=N level=N estimate=S` | Their place among those with the same topic and language, the lowest level that they now accept, and an estimate of the wait that's left. It's sent when it changes. |
| | `connected NAME`, `message TEXT` | The chat has started, or the agent said something. |
| | `requeued` | The agent dropped, and they're back in line. |
| | `transferred TOPIC` | The agent moved them to that topic's line, where they keep their arrival time. |
| Agent | `status STATE chats=N/LIMIT waiting=N` | They're `ready`, `full`, `resting` or `paused`, and this many customers whom they suit are waiting. It's sent when it changes. |
| | `chat TICKET topic=NAME language=NAME priority=P waited=S` | A chat has started. Its priority is `high` or `normal`. |
| | `message TICKET TEXT`, `ended TICKET` | That chat's customer said something, or the chat is over. |
| | `history TICKET …` | What came before this chat. See below. |
| Supervisor | `topic NAME waiting=N longest_wait=S chatting=N answered=N answered_after=S abandoned=N abandoned_after=S transferred=N` | A report has one for each topic. The two `_after` figures are average waits, and the last counts transfers out of the topic. |
| Anyone | `bye REASON` | The connection is closing: `quit`, `chat_ended`, `replaced`, `too_slow`, `idle`, `line_too_long`, `server_full` or `shutdown`. |

The errors are `bad_command`, `unknown_topic`, `unknown_language`, `unknown_skill`, `bad_skills`, `bad_limit`, `bad_token`, `try_later`, `line_full`, `too_many_calls`, `bad_message`, `no_such_chat`, `same_topic`, `too_many_chats`, `too_fast` and `line_too_long`. NOTES.md has the limits and the finer rules.

### An agent who is behind in reading

The lines that the server has for a client wait in an *outbox*. It takes them all out and writes them, and those that come during that write wait for the next. An agent is *behind* while their outbox holds 262,144 bytes or more, and then:

- They aren't free, so they get no new chat. Their `status` is `full`, unless they're resting or paused.
- A `say` from a customer in a chat with them gets `error too_fast` if that customer's `message` lines in the outbox already come to 8,192 bytes or more. It has no effect, and doesn't count toward the customer's pace.

So nothing that customers send can disconnect an agent who reads 125 KB a second, unless a lowered `--connection-kb` lets them use up the memory. A message that got `ok` in a chat is still sent to the agent. Anyone who stops reading is disconnected once a write has been blocked for a minute. Anyone whose outbox reaches 1 MB is *too slow*, and gets `bye too_slow`.

### Changing a chat limit

`limit N` gives an agent a new chat limit from 1 to 20, until their next `limit` or sign-in. It holds at once, and their `status`, matching and estimates follow in the next round. Their chats, pause and breather go on. A refused one changes nothing, and gets `bad_command` unless it has just one word, `bad_limit` if that isn't a number from 1 to 20, or `too_many_chats` if they have more than N chats now. To come down that far, `pause` until enough chats have ended, and then send `limit N` and `resume`.

### Transfers and histories

A `transfer` gets `ended TICKET` and `ok`, and the call waits for its new topic with the same ticket, language, priority and arrival time. A refused one gets the first of these that applies: `bad_command`, `unknown_topic`, `bad_message` (for its note), `no_such_chat` or `same_topic`.

A call's history has each message that was accepted, from either side, and each transfer. Whenever a chat starts, its agent gets the history straight after the `chat` line, oldest first:

    history TICKET skipped N
    history TICKET customer TEXT
    history TICKET agent NAME TEXT
    history TICKET transfer NAME OLD_TOPIC [NOTE]

A call keeps as many of its newest entries as fit in 50 entries and 8,192 bytes of messages and notes. The `skipped` line comes only if some have gone, and counts them all. Only the call's agents see its history, which ends with the call.

## Known limits

- An estimate ignores how long the present chats have run. It's too short when an agent's chats end closer together than a breather. It can be wrong, or `none`, when two agents have the same topic level, or when a later call accepts a free agent sooner than one that's ahead of it.
- With `--connection-kb 20`, thousands of clients who are merely partway through a line can get people disconnected.
- A customer's messages can push a transfer note out of the history.
- A call that's transferred after four steps holds out for no expert, since its time in the chat counts as waiting.
- A language's only speaker can be given a call that another agent could take.
- One priority code can fill the line.
- The server's own lines can be over 2,048 bytes, so a client has to be able to read longer ones.

## What's proved and what's tested

SPEC.md makes four promises, and each is proved of the desk (src/desk.stet), which decides who is connected to whom.

1. **Nobody is passed over.** No chat starts while an earlier customer with the same topic, language and priority is left waiting. That includes a call that has been transferred or dropped.
2. **The language is never relaxed.** Every chat is with a signed-in agent who has the required level in the customer's language.
3. **No agent exceeds their limit.** An agent's name has one sign-in at a time, and never more chats than their present limit.
4. **A dropped customer keeps their arrival time.** When an agent is taken off the desk, their customers wait again in the same place, and are told `requeued`. Noticing that the agent's connection has ended is only tested.

Tests also check all four through the whole server, on a simulated network. `stet prove --thorough` runs the proofs, and `stet test --thorough --scripts` runs the tests.

### Also proved

The proofs take as given what a line was parsed as, and whose connection it came from. They stop at the outbox: to be "told" something is to have its line added there, which happens unless you've been told `bye` or are too slow.

- **Matching.** No call gets an agent who was good enough for one that's ahead of it and left waiting. A chat starts only with an agent who is good enough for that customer's wait, and isn't paused or behind in reading. After a round, nobody is waiting while such an agent is free.
- **Breathers.** An agent gets a whole breather after a chat that they spoke in, ended or transferred, and no new chat during it, even if they sign in again. A customer who leaves before the agent has spoken changes neither a breather nor the chat lengths that estimates go by.
- **Chats.** Both people are told when a chat starts, and no chat stops without a `requeued` or an `ended`. A `say` in a chat is passed on once, to just the other person, unless its sender has been told `bye` or gets `too_fast`. Whatever a customer or an agent sends after their first line, it adds nothing to the outbox of someone who isn't chatting with them.
- **Transfers.** One is refused just when the chat isn't that agent's or already has that topic, and then it changes nothing. Otherwise the call keeps its place, arrival time, language and priority, and the note goes only into its history.
- **Histories.** A call's history has just its own accepted messages and transfers, keeps as many of the newest as fit, and ends with the call. It's sent only to that call's agent, whole and in order, as their chat starts.
- **Changing a limit.** A `limit N` holds unless the agent has more than N chats. It changes no chat, no breather and nobody else's limit.
- **Limits on calls.** The desk never has more calls than places, normal calls never take the places kept for priority, and no address has more normal calls than it's allowed. The desk refuses a call only for those reasons, and never turns one out to make room.
- **Signing in.** Nobody becomes an agent or a supervisor, or gets priority, unless the library found their token or code among that role's.

### Only tested

- The network code is only tested: counting how many connections fit, tying a connection to its client and its address, sending an outbox, dropping a long line, carrying out the last lines, and dropping a client who is too slow.
- Parsing is only tested, as are the wording of lines, each command's `ok` or `error`, and which bytes of a history count toward its limit.
- It's only tested that rounds are held, and that the options, the tokens, a first line, `pause`, `resume`, `end` and `quit` have their effect, and that a `limit` leaves a pause and an agent's turn alone.
- The choice among agents who are good enough is only tested, as are all positions, statuses, estimates and reports.
- The defenses are only tested: a customer's pace, slowing down guesses, keeping an agent who reads 125 KB a second connected, and keeping messages, notes and tokens from the log and from supervisors.

A plain model (src/model.tests and src/state.tests) gives every line that customers and agents should get during random days, and the supervisor's figures, but not the size of an estimate. Estimates are compared with real waits only on desks where no chat has started yet, nobody holds out, no two agents are equally good, each chat takes its usual time, and an agent with a breather takes one chat at a time. The scripts in test/ take the built server through a full line of 5,000 calls, floods and sudden closes.

Noticing a connection that dies silently is left to the system's TCP timeouts. It's tested only on Linux, by slow/dead_connections.py, which takes seven minutes and has to be run by hand. Until the server notices, that agent keeps their chats and gets new ones.

Two things are checked at run time: that the clock hasn't gone backward at an arrival, and that everyone who is told something has an outbox. If such a check fails, that change is dropped and the server carries on.
