# Notes

## Rules that must always hold
1. I'm never passed over for a later customer with the same topic, language and priority. If I'm transferred, I keep my arrival time, language and priority, and the same holds under my new topic.
2. I'm never connected to an agent who doesn't speak my language, however long I wait.
3. As an agent, I never have more chats than I said I could juggle. Only I can change that limit, and doing so never cuts off one of my chats.
4. If my agent drops, I'm back in line with my original arrival time. That takes at most 200 seconds, even if their connection dies silently.
5. I get a less expert agent only once I've waited for a better one, and I'm not left waiting while an agent who is good enough is free.
6. As an agent, I get my whole breather after every chat that I spoke in, ended or transferred, and no new chat during it, even if I change my limit or sign in again. If I drop, I get none for the chats that were cut off.
7. What I say goes only to the other person in my chat, and to that call's later agents. A transfer note goes only to those later agents. A history ends with its call, and never reaches a customer, a supervisor or the log.
8. As an agent, I get the kept history of each call that I take, whole and in order, and nothing from any other call.
9. However many normal calls come, they never take the places kept for priority, and no limit on calls ever turns out a customer who already has a ticket.
10. Every whole line of mine that reached the server counts, even if I close straight after it.
11. As an agent who keeps reading at 125 KB a second, I'm never disconnected because of what customers send. The exception is a `--connection-kb` below its default, which is allowed: customers can then use up the memory, and the server may disconnect anyone.

## Other rules

### Matching
- Calls are offered to agents by priority and then by arrival, across all topics and languages. One that nobody can take holds up only those with the same needs and priority.
- High priority has first pick of every agent whom it accepts, so enough of it can keep other calls waiting indefinitely. But it holds out for an expert like any call, and meanwhile a lesser agent can take a normal call that has waited longer.
- A customer holds out for an expert even if none is signed in. An agent never gets a topic that they didn't list.
- Of the agents who could take a call, it goes to the one with the highest level in the topic, then in the language, then the fewest chats, and then the one who has gone longest without a new chat.
- A dropped or transferred customer's wait counts from their first arrival, including the time in the chat, both for the level that they accept and in reports.
- Any agent may get a transferred call, even the same one. No limit on calls refuses a transfer, and nor does having no agent for the new topic.

### Breathers and estimates
- An agent has spoken in a chat only once they've had a message passed on since its `connected`. If the customer leaves before that, in any way, the chat starts no breather and is left out of the estimates.
- A breather covers the whole agent, and not just the seat that came free. Their other chats go on.
- An estimate goes by the topic's last 20 finished chats that an agent spoke in, ended or transferred, or the desk's if the topic has had none. A transferred chat counts under its old topic.
- An estimate allows for holding out, for breathers and for the calls that are ahead in any line, but never for later ones. A line is one topic in one language. An agent who is behind in reading is taken to catch up in 5 seconds.
- An agent's present chats are taken to end at an even pace, oldest first, with those of everyone else who suits the first waiting call that they do. So an estimate doesn't change with the chats of an agent who suits neither that call nor any call ahead of it, except through the recent chat lengths.
- An estimate is rounded up to 10 seconds. It's `none` if no agent at work suits the call, or if a chat has to end first and there's none to go by.

### Messages
- A message or a note can't be empty, or hold control characters, line separators or marks that change the direction of text. A tab inside it is allowed, as are U+200E, U+200F and U+061C, and they're passed on unchanged. Spaces and tabs around it are dropped, so a transfer with only spaces after its topic has no note.
- A customer can send 20 messages in a burst, and then two a second. Further ones get `too_fast`. It's one allowance for the whole call, waiting or chatting.
- `error line_too_long` is sent as soon as a line is over the limit, without waiting for its end. The client is still sent everything else meanwhile.

### Connections
- Closing just the sending side of a connection counts as closing it. The last lines are carried out in order and under the usual limits, even if no reply can be delivered, or if the connection dies or blocks a write for a minute. An unfinished line has no effect, and nor has a line from a client who has been told `bye`.
- Someone who's quiet, or cut off for under 30 seconds, stays. One whose system has had no room for what it's sent for 80 seconds counts as dead, even if no write is blocked.
- A client who is silent for a minute before their first line is disconnected.
- A client who is too slow leaves the desk at the start of the next round, without waiting for their connection to close.
- An agent's new sign-in replaces their old one, whose customers go back in line, and it ends a pause. If the old connection has just closed, or has unread lines, the new one first waits up to 2 seconds for those to be carried out.

### Who gets in
- If the machine has too few connections for a full line, the desk keeps an eighth of them spare, and one for each agent and supervisor, up to half of the rest. The others are its places.
- The fiftieth of the places that's kept for priority is rounded down. A normal call gets `line_full` once only those are left. Calls of both priorities take a place, waiting or chatting.
- A normal call from an address that's at `--calls-per-address` gets `too_many_calls`, even if the line is also full. A refused call uses no ticket and appears in no report.
- A token or code under 16 bytes is accepted, with only a warning when the server starts.
- A public address has 30 wrong tries at a token or code, and then one every 2 seconds. While it has none left, any that it sends under 16 bytes gets `try_later`.

### Reports
- A call is abandoned if it ends while it's waiting. It's waiting, chatting or abandoned under its present topic. It's answered only once, as its first chat starts and under that chat's topic, so a call that's dropped or transferred and then given up counts as both.
