# Reviews

## 2027-01-07, of 178b79a
I ran the built server over loopback, and found four bugs. Unless it says otherwise, each case has `--topics billing,tech --languages en,es` and the default options.

### Bugs, worst first

**1. An agent whose connection dies silently keeps their customers, and gets new ones, for nearly 16 minutes.**
- Input: Ann signs in with `2 billing=5 en=5`, and has chat 1. Then her network goes, with no FIN or RST. (I had her socket drop every packet, with `SO_ATTACH_FILTER` and a filter that returns 0.) 5 s later, customer 1 sends `say hello?`. At 240 s, customer 2 sends `call billing en`.
- Right: NOTES.md says that a connection that dies silently "is noticed after 100 to 200 seconds". So customer 1 is told `requeued` by 200 s, and customer 2 never gets Ann.
- Seen: customer 1 got `ok` and then nothing. At 241 s, customer 2 was told `connected ann`. Both were told `requeued` only at 943 s. When nothing at all was sent to the dead agent, the drop was noticed at 191 s, but a customer whose agent goes quiet is likely to write.

**2. Later calls for another topic, which go to another agent, cut an estimate from 120 seconds to 10.**
- Input: with `--step 0s --breather 0s`, Ann signs in with `1 billing=5 en=5` and Bob with `20 tech=5 en=5`. Ann ends a billing chat after 115 s, and Bob a tech chat after 5 s. Ann starts another billing chat, and a billing customer calls, who is told `position=1 level=1 estimate=120`. A second later 20 tech calls come, and Bob takes them. He ends them every 5 s, and 20 more come each time.
- Right: it stays at about 120, or counts down from there. Only Ann can take the call, and her chat has just begun. NOTES.md says that an estimate goes by the topic's own chats, and never allows for the calls that are behind.
- Seen: the customer was told `estimate=10` within a second, and never more than 20 after that. They were connected at 115 s, with every chat taking its topic's usual time.

**3. A stranger can throw an agent who has a slow link off the desk.**
- Input: with `--calls-per-address 2`, Ann signs in with `3 billing=5 en=5`, has a chat with a real customer, and reads steadily at 125 KB a second (1 Mbit). A stranger keeps two calls going from one address. As each is connected, it sends 20 `say` lines with 2,044 bytes of text and `quit`, and calls again.
- Right: Ann keeps her connection and her customer. The limit on a customer's pace is there so that a caller can't flood an agent off the desk (src/state.stet, and the test "a customer can't flood an agent").
- Seen: after 12 s and 64 calls, Ann was told `bye too_slow`, and her real customer `requeued`. Nothing that the stranger sent was refused.

**4. A customer is told `estimate=none` though a free agent is about to take them.**
- Input: on a fresh server, Ann signs in with `1 billing=1 tech=4 en=5`. Customer 1 sends `call billing en`, and a second later customer 2 sends `call tech en`.
- Right: customer 2 is told `estimate=30`. NOTES.md allows `none` only if no agent at work suits the call, or a chat has to end first. Ann is free, and takes them as soon as their bar drops. Customer 1 will have to wait for that chat to end.
- Seen: customer 2 was told `estimate=none`, and was connected 30 s later. Customer 1 was told 120, 110, 100 and 90, and then `none`.
- Priority does the same. With Ann at `1 billing=4 en=5`, a normal billing call and a priority one 10 s later, the normal one went from `estimate=30` to `none`, and was connected at 30 s. The priority one counted down from 30, and then got `none`.

### For the owner to decide
NOTES.md allows each of these, but they could hurt someone.
- **An agent can't lower their limit below their present chats.** With three chats, `limit 1` gets `error too_many_chats`, where the ticket says `ok`. That's the ticket's own case of "fewer when a case is hard". It's the open question in NOTES.md.
- **A customer can erase a transfer note.** After `transfer 2 tech failed the identity check`, the waiting customer sent five messages of 2,000 bytes. The next agent got `history 2 skipped 2` and four of the messages, and no sign of a note or a transfer.
- **A transfer can strand a customer.** One to a topic that no agent has is accepted without a warning to the agent, and the customer waits with `estimate=none`.
- **An agent who reconnects gets no breather for the chats that were cut off,** even one that they spoke in, and loses their pause. Ann had her next chat within a round.
- **Ordinary pasted text can be refused.** A tab inside a message, or the right-to-left mark that Hebrew and Arabic text often has, gets `error bad_message`.

### Tried, with nothing wrong
- Lines at and just over 2,048 bytes, CRLF, half a line while a message arrives, emoji, Persian, control characters, bad UTF-8, and text that looks like a `history` line.
- Odd forms of `limit`, `end` and `transfer`, a limit equal to the agent's chats, and `say`, `end` and `quit` sent together just before closing.
- Tokens used for the wrong role, an HTTP request, a second sign-in during a chat, `--calls-per-address` on an IPv4-mapped address, and a shutdown during a chat.
- 5,000 calls with full histories and 250 agents, in up to 40 topics and 20 languages, under 256 MB and 2 GB, with the agents and then the customers all dropping at once. Nobody was lost, and the peak was 145 to 190 MB.
- 50 customers flooding empty lines, which delayed another chat by under 5 ms, and 400 strangers stalled in their first line, who didn't keep an agent out.

### What's called proved
In a scratch copy, I made `limit` end its sender's pause, and answer `ok` when it's refused. `stet prove` still passed, so README.md now lists those rules as only tested. The committed program gets both right.

## 2027-01-07, of 831adce
A second review of the same code, which looks where the first didn't. I ran the built server over loopback, and found three more bugs. Unless it says otherwise, each case has `--topics billing,tech --languages en,es` and the default options.

### Bugs, worst first

**1. A client's last lines are lost if it closes its connection straight after sending them.** That loses messages, and puts a customer whose chat was ended back in line.
- Input: a customer in a chat reads all that they've been sent. In one write they send five `say` lines of about 2,000 bytes and `quit`, and then they close the socket.
- Right: the agent gets five messages and then `ended`. The lines were whole, and within the limits on length and pace. NOTES.md says that closing a connection, or just its sending side, is the same as `quit`, so what came before it counts either way.
- Seen: the agent got four messages and `ended`, 10 times in 10, and nothing was logged. It was the same without the `quit`, and when the server's machine had acknowledged every byte before the close. When just the sending side was closed, all five came.
- An agent's lines go the same way. Ann has 20 chats, sends a 400-byte `say` and an `end` for each and then `quit`, in one write, and closes. One of the customers was told `requeued` and not `bye chat_ended`, 5 times in 5.
- A few short lines can be lost too, if the timing is unlucky. With her replies unread, Ann sends `say 1 Refund sent`, `say 1 Goodbye`, `end 1` and `quit` 0.1 ms apart, and closes. In 7 tries of 40, the customer's chat wasn't ended. In the one that I read, they got both messages and then `requeued`.

**2. A customer is told 10 or 20 seconds all through a wait of 110, when their agent has several chats and takes breathers.**
- Input: Ann signs in with `1 billing=5 en=5`, and ends every chat after 100 s. After her first chat and its breather, she sends `limit 10`. Ten billing calls come, 10 s apart from 0 s, and she takes each. An eleventh comes at 95 s.
- Right: about `estimate=110`, counting down. Her chats end 10 s apart from 100 s to 190 s, and each restarts a 15 s breather that covers all of her seats, so she's free at 205 s. NOTES.md says that an estimate allows for breathers. Every chat took the usual time, they ended at an even pace, and nobody else was waiting.
- Seen: the customer was told `estimate=20` and `estimate=10` by turns, 21 times in all, and was connected at 205 s.

**3. An estimate depends on which of two agents signed in first, though who gets the calls doesn't.**
- Input: Bob signs in with `1 billing=4 en=3`, and then Ann with `1 billing=4 en=5 es=5`. Chats take 100 s, and one has finished. With both agents free, customer A sends `call billing en`, and a second later B sends `call billing es`.
- Right: B is told `estimate=150`. By NOTES.md, A goes to Ann, whose English is better, and only Ann can take B. An estimate allows for the calls that are ahead in any line.
- Seen: B was told 30, 20 and 10, and then 120, and was connected 144 s after calling. When Ann signed in first, the same calls went to the same agent, and B was told 150.
- It's wrong the other way too. On a fresh server, Ann signs in with `1 billing=4 en=3 es=5`, and then Bob with `1 billing=4 en=5`, and the same two call. B was told `estimate=none`, though Bob took A and Ann took B after 30 s. When Bob signed in first, B was told 30.

### For the owner to decide
Each of these looks deliberate, or is the server library's doing, but could hurt someone.
- **In README.md's 256 MB setup, people can be thrown off for being partway through a line.** With `--connection-kb 20` and 4,900 calls with full histories, 2,500 customers each sent `say yyyyy` with no line ending yet, as a client that sends each key does. Within 2 s, 863 were told `bye server_full` and lost their places. So was an agent who was partway through a `say`, and her chat was cut off. README.md warns only of clients that flood. Nobody was lost when 500 did it, or with empty histories, or with the default `--connection-kb`.
- **An estimate ignores how long the present chats have run.** With 100 s chats, a customer behind Ann's only chat was still told `estimate=120` with 24 s left to wait. With `--breather 0s`, one behind ten chats that had all just begun was told `estimate=20` for 99 s. README.md calls the figure "the wait that's left".
- **A customer who's transferred after two minutes doesn't hold out for an expert at all,** since their time in the chat counts as waiting. `transfer 1 tech needs an expert` at 121 s went straight to an agent with `tech=1`, though one with `tech=5` had just 4 s of a breather left.
- **The only speaker of a language can be given a call that another agent could take.** In bug 3, B waited 144 s while Bob had nothing to do. Had Bob taken A, both would have waited 30 s.
- **One priority code can take the whole line.** One address used a code for all 220 places of a 64 MB server, and then both a normal and a priority caller got `line_full`. No option limits that.
- **The server's own lines can be over 2,048 bytes.** An agent's longest `say` reaches the customer as 2,050. README.md doesn't say that its limit is only for what clients send, or how long a line a client must be able to read.

### Tried, with nothing wrong
- Every character up to U+1FFFF, and the tag characters, in a message. Just the control characters, line and paragraph separators and direction marks were refused, and the rest arrived unchanged and in order.
- Tickets too large for 64 bits, an `end 1` cut off before its line ending, and lines that took 140 s to type, from each kind of client.
- Empty, repeated and oddly spaced names in the token settings, and one agent with two tokens.
- 600 silent strangers filling every connection, three times. No customer, agent or supervisor was turned out, even partway through a line.
- 465,000 calls that came, spoke and quit. Memory stayed at 7 MB, and the report counted every one. It also counted 29,000 behind a line of 4,800, with memory steady at about 75 MB.
- 4,900 calls with up to 2,000 agents, and then a shutdown, in which everyone got `bye shutdown`. The slowest reply took 0.3 s, with 1,000 agents who each had 40 topics and 20 languages.
- Freezing the server for 70 s during a chat, and killing it and restarting it on the same port.

I didn't try callers from a public address, which the server library limits more tightly, or look again at what README.md calls proved.
