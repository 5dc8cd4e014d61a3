# Notes

## Open questions about the spec
Should `--connection-kb` still go below its default? With less, customers who flood, or who stop partway through a line by the thousand, can use up the memory, and then the listener may disconnect anyone, even an agent who keeps reading. That's an exception to rule 17. It stays, since the operator has to choose it and README.md warns of it.

## Rules that must always hold
1. I'm never passed over for a later customer with the same topic, language and priority.
2. I'm never connected to an agent who doesn't speak my language, however long I wait.
3. As an agent, I never have more chats than I said I could juggle.
4. If my agent drops, I'm back in line with my original arrival time.
5. I get a less expert agent only once I've waited for a better one, and I'm not left waiting while an agent who is good enough is free.
6. As an agent, I get my whole breather after every chat that I spoke in, ended or transferred, and no new chat during it. If I drop, I get none for the chats that were cut off.
7. What I say goes only to the other person in my chat, and to that call's later agents.
8. However many normal calls come, they never take the places kept for priority, and no limit on calls ever turns out a customer who already has a ticket.
9. If I'm transferred, I keep my arrival time, language and priority, and I'm never passed over for a later customer in my new line with the same priority. A line is one topic in one language.
10. As an agent, I get the kept history of each call that I take, whole and in order, and nothing from any other call.
11. A transfer note reaches only the agents who later take that call, and never a customer.
12. A history ends with its call, and never reaches a customer, a supervisor or the log.
13. Changing my limit never cuts off one of my chats, and never shortens my breather.
14. My `limit` changes nobody's limit but mine.
15. If my agent's connection dies, I'm back in line within 200 seconds, with my original arrival time.
16. Every whole line of mine that reached the server counts, even if I close straight after it.
17. As an agent who keeps reading at 125 KB a second, I'm never disconnected because of what customers send.

## Other rules
- Matches are made, and standings sent, four times a second.
- An agent speaks a language if their level in it is at least `--language-level`, which is 3 by default.
- A call has high priority only with a code that the desk handed out. It has first pick of every agent whom it accepts, so enough of it can keep other calls waiting indefinitely. But it holds out for an expert like any call, and meanwhile a lesser agent can take a normal call that has waited longer.
- Calls are offered to agents by priority and then by arrival, across all topics and languages. One that nobody can take holds up only those with the same needs and priority.
- A customer holds out for an expert even if none is signed in. An agent never gets a topic that they didn't list.
- Of the agents who could take a call, it goes to the one with the highest level in the topic, then in the language, then the fewest chats, and then the one who has gone longest without a new chat.
- A dropped or transferred customer's wait counts from their first arrival, including the time in the chat, both for the bar and in reports.
- A transfer counts as the agent's own `end` of a chat on the old topic, for the breather and the estimates. Any agent may then get the call, even the same one. No limit on calls refuses a transfer, and nor does having no agent for the new topic.
- Neither a refused transfer nor getting a history counts as the agent speaking.
- Only messages and notes count toward a history's 8,192 bytes, without the spaces around them. Names and topics don't, and a transfer with no note is an entry of no bytes.
- Closing a connection, or just its sending side, is the same as `quit`, once every whole line that reached the server has been carried out, in order and under the usual limits. That holds even if no reply can be delivered, and for a connection that dies or blocks a write for a minute. An unfinished line has no effect, and nor has a line from a client who has been told `bye`.
- A connection that dies silently counts as closed within 200 seconds, whatever is sent to it. Someone who's quiet, or cut off for under 30 seconds, stays. One whose system has had no room for what it's sent for 80 seconds counts as dead, even if no write is blocked.
- A breather covers the whole agent, and not just the seat that came free. Their other chats go on.
- If a customer leaves, in any way, before their present agent has had a message passed on since that `connected`, no breather starts and the chat is left out of the estimates. A breather that's already running goes on. The agent still gets `ended`, and the call still counts as answered. An agent's own `end` always gives a breather and always counts.
- An agent's new sign-in replaces their old one, whose customers go back in line. It keeps the rest of their breather, and ends a pause. If the old connection has just closed, or has unread lines, the new one first waits up to 2 seconds for those to be carried out.
- A call is abandoned if it ends while it's waiting. It's waiting, chatting or abandoned under its present topic. It's answered only once, under the topic of its first chat, so a call that's dropped or transferred and then given up counts as both.
- An estimate goes by the topic's last 20 finished chats that an agent spoke in, ended or transferred, or the desk's if the topic has had none. It allows for the bar, for breathers and for the calls that are ahead in any line, but never for those behind. An agent who's behind in reading is taken to catch up in 5 seconds. It's rounded up to 10 seconds. It's `none` if no agent at work suits the call, or if a chat has to end first and there's none to go by.
- An estimate doesn't change with the chats of an agent who suits neither that call nor any call ahead of it, except through the recent chat lengths. An agent's present chats are taken to end at an even pace, oldest first, with those of everyone else who suits the first waiting call that they do.
- A message or a note can't be empty, or hold control characters, line separators or marks that change the direction of text. A tab inside it is allowed, as are U+200E, U+200F and U+061C, and they're passed on unchanged. Spaces and tabs around it are dropped, so a transfer with only spaces after its topic has no note.
- A customer can send 20 messages in a burst, and then two a second. Further ones are refused. It's one allowance for the whole call, waiting or chatting. README.md has a further limit for when their agent is behind in reading.
- The desk holds 5,000 calls, waiting or in chats. If the machine has too few connections for that, it holds fewer, and logs how many. It keeps an eighth of the connections spare, and one for each agent and supervisor, up to half of the rest.
- The last fiftieth of the desk's places, rounded down, is kept for high priority. A normal call gets `line_full` once only those are left. Calls of both priorities count, waiting or chatting.
- A normal call from an address that's at `--calls-per-address` gets `too_many_calls`, even if the line is also full. A refused call uses no ticket and appears in no report.
- A chat limit is from 1 to 20. An agent's is the one in their latest sign-in or accepted `limit`.
- A `limit` under the agent's present chats gets `error too_many_chats`, since rule 3 holds at every moment.
- A `limit` works while paused or resting, and neither starts nor ends a pause or a breather. It doesn't count as speaking, or change who has gone longest without a new chat.
- `error line_too_long` is sent as soon as a line is over the limit, without waiting for its end. The client is still sent everything else meanwhile.
- A client is disconnected if it's silent for a minute before its first line, falls 1 MB behind in reading, or blocks a write for a minute. One that's 1 MB behind leaves the desk at the start of the next round, without waiting for its connection to close.
- Nothing outlasts a restart. A call is its connection, and the supervisor's figures count from when the server started.
- A token or code under 16 bytes is accepted, with only a warning when the server starts.
- A public address has 30 wrong tries at a token or code, and then one every 2 seconds. While it has none left, any that it sends under 16 bytes gets `try_later`.
