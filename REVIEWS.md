# Reviews

## 2027-01-07, of 178b79a
I ran the built server over loopback, and found four bugs. Unless it says otherwise, each case has `--topics billing,tech --languages en,es` and the default options.

### Bugs, worst first

**1. An agent whose connection dies silently keeps their customers, and gets new ones, for nearly 16 minutes.**
- Input: Ann signs in with `2 billing=5 en=5`, and has chat 1. Then her network goes, with no FIN or RST. (I had her socket drop every packet, with `SO_ATTACH_FILTER` and a filter that returns 0.) 5 s later, customer 1 sends `say hello?`. At 240 s, customer 2 sends `call billing en`.
- Right: NOTES.md says that a connection that dies silently "is noticed after 100 to 200 seconds". So customer 1 is told `requeued` by 200 s, and customer 2 never gets Ann.
- Seen: customer 1 got `ok` and then nothing. At 241 s, customer 2 was told `connected ann`. Both were told `requeued` only at 943 s. When nothing at all was sent to the dead agent, the drop was noticed at 191 s, but a customer whose agent goes quiet is likely to write.

**2. Later calls for another topic, which go to another agent, cut an estimate from 120 seconds to 10.**
- Input: with `--step 0s --breather 0s`, Ann signs in with `1 billing=5 en=5` and Bob with `20 tech=5 en=5`. Ann ends a billing chat after 115 s, and Bob a tech chat after 5 s. Ann starts another billing chat, and a billing customer calls, who is told `position=1 level=1 estimate=120`. A second later 20 tech calls come, and Bob takes them. He ends them every 5 s, and 20 more come each time.
- Right: it stays at about 120, or counts down from there. Only Ann can take the call, and her chat has just begun. NOTES.md says that an estimate goes by the topic's own chats, and never allows for the calls that are behind.
- Seen: the customer was told `estimate=10` within a second, and never more than 20 after that. They were connected at 115 s, with every chat taking its topic's usual time.

**3. A stranger can throw an agent who has a slow link off the desk.**
- Input: with `--calls-per-address 2`, Ann signs in with `3 billing=5 en=5`, has a chat with a real customer, and reads steadily at 125 KB a second (1 Mbit). A stranger keeps two calls going from one address. As each is connected, it sends 20 `say` lines with 2,044 bytes of text and `quit`, and calls again.
- Right: Ann keeps her connection and her customer. The limit on a customer's pace is there so that a caller can't flood an agent off the desk (src/state.stet, and the test "a customer can't flood an agent").
- Seen: after 12 s and 64 calls, Ann was told `bye too_slow`, and her real customer `requeued`. Nothing that the stranger sent was refused.

**4. A customer is told `estimate=none` though a free agent is about to take them.**
- Input: on a fresh server, Ann signs in with `1 billing=1 tech=4 en=5`. Customer 1 sends `call billing en`, and a second later customer 2 sends `call tech en`.
- Right: customer 2 is told `estimate=30`. NOTES.md allows `none` only if no agent at work suits the call, or a chat has to end first. Ann is free, and takes them as soon as their bar drops. Customer 1 will have to wait for that chat to end.
- Seen: customer 2 was told `estimate=none`, and was connected 30 s later. Customer 1 was told 120, 110, 100 and 90, and then `none`.
- Priority does the same. With Ann at `1 billing=4 en=5`, a normal billing call and a priority one 10 s later, the normal one went from `estimate=30` to `none`, and was connected at 30 s. The priority one counted down from 30, and then got `none`.

### For the owner to decide
NOTES.md allows each of these, but they could hurt someone.
- **An agent can't lower their limit below their present chats.** With three chats, `limit 1` gets `error too_many_chats`, where the ticket says `ok`. That's the ticket's own case of "fewer when a case is hard". It's the open question in NOTES.md.
- **A customer can erase a transfer note.** After `transfer 2 tech failed the identity check`, the waiting customer sent five messages of 2,000 bytes. The next agent got `history 2 skipped 2` and four of the messages, and no sign of a note or a transfer.
- **A transfer can strand a customer.** One to a topic that no agent has is accepted without a warning to the agent, and the customer waits with `estimate=none`.
- **An agent who reconnects gets no breather for the chats that were cut off,** even one that they spoke in, and loses their pause. Ann had her next chat within a round.
- **Ordinary pasted text can be refused.** A tab inside a message, or the right-to-left mark that Hebrew and Arabic text often has, gets `error bad_message`.

### Tried, with nothing wrong
- Lines at and just over 2,048 bytes, CRLF, half a line while a message arrives, emoji, Persian, control characters, bad UTF-8, and text that looks like a `history` line.
- Odd forms of `limit`, `end` and `transfer`, a limit equal to the agent's chats, and `say`, `end` and `quit` sent together just before closing.
- Tokens used for the wrong role, an HTTP request, a second sign-in during a chat, `--calls-per-address` on an IPv4-mapped address, and a shutdown during a chat.
- 5,000 calls with full histories and 250 agents, in up to 40 topics and 20 languages, under 256 MB and 2 GB, with the agents and then the customers all dropping at once. Nobody was lost, and the peak was 145 to 190 MB.
- 50 customers flooding empty lines, which delayed another chat by under 5 ms, and 400 strangers stalled in their first line, who didn't keep an agent out.

### What's called proved
In a scratch copy, I made `limit` end its sender's pause, and answer `ok` when it's refused. `stet prove` still passed, so README.md now lists those rules as only tested. The committed program gets both right.
