# Support Chat Waiting Line

A TCP server that connects customers to support agents by skill, and carries their chats. A customer holds out for an expert at first, and accepts a less expert agent as the wait grows. An agent can transfer a chat to another topic, and its history follows it. Everyone is told where they stand, and a supervisor can see the waits and the abandoned calls by topic.

## Running it

    stet build
    export AGENT_TOKENS=ann:ann-0123456789abcdef,bob:bob-0123456789abcdef
    export SUPERVISOR_TOKENS=sue:sue-0123456789abcdef
    export PRIORITY_CODES=gold:gold-0123456789abcdef    # optional
    tmp/main --listen 127.0.0.1:7000 --topics billing,tech --languages en,es

Use random tokens and priority codes of your own, of 16 bytes or more, since guesses that come through a proxy or from a private network aren't slowed down. The server doesn't encrypt, so put a TLS proxy in front of it on a network that you don't trust. A connection that dies silently is noticed within 200 seconds, but behind a proxy, it's the proxy that has to notice. The server saves nothing.

| Option | Default | Meaning |
|-|-|-|
| `--step` | `30s` | Levels run from 1 to 5. The level needed in a topic starts at 5, and drops by one each step. |
| `--language-level` | `3` | The level needed in the customer's language, which never drops. |
| `--breather` | `15s` | How long an agent gets no new chat, after each one that they spoke in, ended or transferred. |
| `--connection-kb` | `128` | The memory to allow for each connection, which is enough for a client that floods the server. With less, more connections fit, but such clients can use up the memory and get others disconnected. |
| `--calls-per-address` | no limit | How many normal calls one address may have, waiting or chatting, from 1 up. Priority calls, agents and supervisors are neither counted nor limited. |

One address is one IPv4 address, or one IPv6 /48 network, as the server sees it. Everyone in an office shares one, and so does everyone who comes through a proxy, so behind a TLS proxy `--calls-per-address` limits all of your customers together.

A full line of 5,000 calls needs a memory limit of about 2 GB, and a hard limit of about 8,500 open files. It usually uses under 100 MB, and about 150 MB if every call has a full history. With lower limits, the line is shorter, and the server says so when it starts. If you trust your clients, `--connection-kb 20` fits a full line in 256 MB, histories and all. The last fiftieth of the places, which is 100 of 5,000, is kept for calls with a priority code.

## The protocol

Both sides send UTF-8 lines, so `nc 127.0.0.1 7000` will do as a client. Here `>` marks what's typed:

    AGENT                                           CUSTOMER
    hello topics=billing,tech languages=en,es       hello topics=billing,tech languages=en,es
    > agent ann-0123456789abcdef 2 billing=4 en=5
    welcome ann
    status ready chats=0/2 waiting=0
                                                    > call billing en
                                                    ticket 1
    status ready chats=0/2 waiting=1                waiting position=1 level=5 estimate=30
                                                    waiting position=1 level=5 estimate=20
                                                    waiting position=1 level=5 estimate=10
    chat 1 topic=billing language=en priority=normal waited=30
    status ready chats=1/2 waiting=0                connected ann
                                                    > say I was charged twice
    message 1 I was charged twice                   ok
    > say 1 I've refunded it
    ok                                              message I've refunded it
    > end 1
    ended 1                                         bye chat_ended
    ok
    status resting chats=0/2 waiting=0

| Who | First line | Then |
|-|-|-|
| Customer | `call TOPIC LANGUAGE [PRIORITY_CODE]` | `say TEXT` (waiting or chatting), `quit` |
| Agent | `agent TOKEN CHAT_LIMIT NAME=LEVEL…`, with at least one topic and one language | `say TICKET TEXT`, `end TICKET`, `transfer TICKET TOPIC [NOTE]`, `limit CHAT_LIMIT`, `pause` (take no new chats), `resume`, `quit` |
| Supervisor | `supervisor TOKEN` | `report`, `quit` |

A first line that's refused gets `error REASON`, and the connection closes. Each later line gets `ok` or `error REASON`, except that `quit` gets `bye quit`. After a `say`, `ok` means that the message was accepted, and is in the call's history, but not that it was read. A client needn't wait for replies: every whole line that reaches the server is carried out before a close counts as `quit`. Times are in seconds, or `none`.

A line may have 2,048 bytes, not counting its ending. A longer one gets one `error line_too_long` and has no other effect, unless it's the client's first, which gets `bye line_too_long`.

| To | Line | Meaning |
|-|-|-|
| Customer | `waiting position=N level=N estimate=S` | Their place among those with the same topic and language, the lowest level that they now accept, and the wait that's left. It's sent when it changes. |
| | `connected NAME`, `message TEXT` | The chat has started, or the agent said something. |
| | `requeued` | The agent dropped, and they're back in line. |
| | `transferred TOPIC` | The agent moved them to that topic's line, where they keep their arrival time. |
| Agent | `status STATE chats=N/LIMIT waiting=N` | They're `ready`, `full`, `resting` or `paused`, and this many customers whom they suit are waiting. It's sent when it changes. |
| | `chat TICKET …`, `message TICKET TEXT`, `ended TICKET` | A chat has started, its customer said something, or it's over. |
| | `history TICKET …` | What came before this chat. See below. |
| Supervisor | `topic NAME waiting=N longest_wait=S chatting=N answered=N answered_after=S abandoned=N abandoned_after=S transferred=N` | A report has one for each topic. The two `_after` figures are average waits, and the last counts transfers out of the topic. |
| Anyone | `bye REASON` | The connection is closing: `quit`, `chat_ended`, `replaced`, `too_slow`, `idle`, `line_too_long`, `server_full` or `shutdown`. |

The errors are `bad_command`, `unknown_topic`, `unknown_language`, `unknown_skill`, `bad_skills`, `bad_limit`, `bad_token`, `try_later`, `line_full`, `too_many_calls`, `bad_message`, `no_such_chat`, `same_topic`, `too_many_chats`, `too_fast` and `line_too_long`. NOTES.md has the limits and the finer rules.

### An agent who is behind in reading

The lines that the server has for a client wait in an *outbox*. It takes them all out and writes them, and those that come during that write wait for the next. An agent is *behind* while their outbox holds 262,144 bytes or more, and then:

- They aren't free, so they get no new chat. Their `status` is `full`, unless they're resting or paused.
- A `say` from a customer in a chat with them gets `error too_fast` if that customer's `message` lines in the outbox already come to 8,192 bytes or more. It has no effect, and doesn't count toward the customer's pace.

So nothing that customers send can disconnect an agent who reads 125 KB a second, unless a lowered `--connection-kb` lets them use up the memory. A message that got `ok` in a chat is still sent to the agent. Anyone who stops reading is disconnected once a write has been blocked for a minute. Anyone whose outbox reaches 1 MB is *too slow*, and gets `bye too_slow`.

### Changing a chat limit

`limit N` gives an agent a new chat limit from 1 to 20, until their next `limit` or sign-in. It holds at once, and their `status`, matching and estimates follow in the next round. Their chats, pause and breather go on. A refused one changes nothing, and gets `bad_command` unless it has just one word, `bad_limit` if that isn't a number from 1 to 20, or `too_many_chats` if they have more than N chats now. To come down that far, `pause` until enough chats have ended, and then send `limit N` and `resume`.

### Transfers and histories

A `transfer` gets `ended TICKET` and `ok`, and the call waits for its new topic with the same ticket, language, priority and arrival time. A refused one gets the first of these that applies: `bad_command`, `unknown_topic`, `bad_message` (for its note), `no_such_chat` or `same_topic`.

A call's history has each message that was accepted, from either side, and each transfer. Whenever a chat starts, its agent gets the history straight after the `chat` line, oldest first:

    history TICKET skipped N
    history TICKET customer TEXT
    history TICKET agent NAME TEXT
    history TICKET transfer NAME OLD_TOPIC [NOTE]

A call keeps as many of its newest entries as fit in 50 entries and 8,192 bytes of messages and notes. The `skipped` line comes only if some have gone, and counts them all. Only the call's agents see its history, which ends with the call.

## What's proved and what's tested

The proofs take as given what a line was parsed as, and whose connection it came from. They stop at your outbox, which holds the lines that you have yet to be sent. To be "told" something is to have its line added to the end of it, which happens unless you've been told `bye` or are too slow.

**Proved of the desk** (src/desk.stet), which decides who is connected to whom:
- No chat starts while an earlier customer with the same topic, language and priority is left waiting.
- High priority goes first, and then the earlier call: no call gets an agent who was good enough for one that's ahead of it and left waiting.
- Every chat is with a signed-in agent who has the required level in the customer's language.
- An agent's name has one sign-in at a time, and never more chats than their present limit.
- When an agent is taken off the desk, their customers wait again with the same place and arrival time.
- A transferred call waits under its new topic with the same place, arrival time, language and priority, so the rules above hold for it there. No other call changes.
- A chat starts only with an agent who isn't paused or behind in reading, and whose level is enough for that customer's wait. After a round of matching, nobody is waiting while such an agent is free.
- When a chat ends, its agent gets a whole breather if they spoke in it, ended it or transferred it. Nothing cuts that short, and they get no new chat during it, even if they sign in again. A chat that's cut off because its agent drops, quits or signs in again earns none.
- If a customer leaves while waiting, or before their present agent has spoken, nobody's breather starts or changes, and the chat lengths that estimates go by stay as they were.
- Pausing or resuming an agent does so for just that agent.
- The desk tells the rest of the server exactly which calls it connected, put back in line or ended.

**Proved of who is told what** (src/state.stet and src/outbox.stet):
- Whenever a chat starts, its customer is told `connected` and its agent `chat`. Starting chats tells nobody else anything.
- An agent counts as behind in a round just if their outbox holds 256 KB or more, and then they get no new chat.
- Taking an agent off the desk tells just their customers `requeued`, and ending a call tells just its agent `ended`. No chat stops without one or the other.
- A client whom the server sends away, or whose disconnection it has handled, is off the desk. Every other customer is still there, with the same arrival time.
- A wait and a breather both start at the clock's time.
- A transfer is refused just when the chat isn't that agent's or already has that topic, and then it changes nothing. Otherwise its agent is told `ended` and its customer `transferred`. Its note is passed on to nobody, except in the call's history.
- A `message` line goes only to the other person in the chat that it was said in. No command from a customer or an agent, even one that's refused, adds anything to the outbox of someone who isn't chatting with them.
- A `say` in a chat is passed on once, unless its sender has been told `bye`, or a customer's is refused as `too_fast`.

**Proved of histories** (src/history.stet and src/state.stet):
- Each call has a history of its own, which begins empty and ends with the call.
- Each message or transfer that's accepted is added to the end of that call's history, under the right name. Nothing else is added to any.
- A history has the lines of as many of its newest entries as fit both limits, whole and in order, and counts the rest. The wording of those lines, and which bytes of an entry count, are only tested.
- Whenever a chat starts, its agent gets that call's kept history straight after the `chat` line. No history goes into any outbox at another time, or into anyone else's.

**Proved of changing a chat limit** (src/desk.stet and src/state.stet):
- An agent's `limit N` becomes their limit, unless they have more than N chats. Then their limit stays as it was.
- It changes no chat, no breather and nobody else's limit. That it leaves pauses and turns alone is only tested.
- Nothing else changes a limit during a sign-in.

**Proved of the limits on calls** (src/capacity.stet and src/state.stet):
- The desk's places leave a connection for each agent and supervisor, if the staff need no more than a third of all the connections. Counting the connections is only tested.
- The desk never has more calls than places, and normal calls never take the fiftieth that's kept for priority.
- No address has more normal calls than `--calls-per-address`. Telling which address a caller has is only tested.
- The desk refuses a call just when one of those limits says so. A refused call changes nothing, and no call turns out another.

**Proved of signing in** (src/access.stet and src/talk.stet): nobody becomes an agent or a supervisor, or gets priority, unless the token or code that they sent was found among that role's. This takes as given how the tokens are read, and the library's check of a token against them. Slowing down guesses is only tested, and applies just to guesses under 16 bytes from a public address.

**Only tested:**
- Tying each connection to its own client, sending its outbox, noticing that it has closed, carrying out its last lines, and taking a client who is too slow off the desk.
- That rounds are held four times a second, and that the options, a client's first line, `pause`, `resume`, `end` and `quit` reach the desk.
- That only `pause` and `resume` change a pause during a sign-in, and that each command gets the right `ok` or `error`.
- Choosing among the agents who are good enough.
- Parsing, dropping a line that's too long, the wording of lines, and the pace of a customer's messages.
- Counting a customer's bytes in the outbox of an agent who is behind, and that those limits are enough to keep an agent who reads 125 KB a second connected.
- That a waiting customer's `say` is accepted.
- Positions, statuses, estimates and reports, including how a transfer counts in them, and that no message, note or token reaches the log or a supervisor.

A plain model (src/model.tests) is compared with the desk under drawn policies. In random days of 200 steps, it also gives every line that customers and agents should get, the calls that are refused, the chat lengths that estimates go by, and the supervisor's figures. For an estimate it checks only the rounding and, in most cases, whether there should be one. src/standing.tests compares estimates with the waits that really follow, but only on drawn desks where no chat has started yet, nobody holds out, each chat takes its usual time, and an agent with a breather takes one chat at a time. On drawn busy desks, it checks that an agent's chats don't change the estimates of calls that they can't affect. Other tests run the server on a simulated network, and take the built server through a full line of 5,000 calls with full histories, through clients who close straight after their last lines, and through a crowd, a flood and lines of 256 MB on a small machine.

Noticing a connection that dies silently is left to the system's TCP timeouts, and is tested only on Linux, by slow/dead_connections.py. That takes seven minutes, so run it by hand. Until the server notices, that agent keeps their chats and gets new ones.

**Checked at run time:** that the clock hasn't gone backward, at each arrival, and that everyone who is told something has an outbox. If such a check fails, that change is dropped and the server carries on.
