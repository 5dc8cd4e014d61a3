# Notes

## Open questions about the spec
- **What level of a language is enough?** Agents have a level for each language, and the requirement is never relaxed, but the spec doesn't give it. Here it's 3 out of 5, which `--language-level` changes.
- **Who sets a customer's priority?** If customers chose, all would choose the highest. Here a call has high priority only with a code that the desk handed out. High priority always goes first, so enough of it can keep other calls waiting indefinitely.
- **Is a breather for the agent, or for just the seat that came free?** Here it's for the agent, who gets no new chat during it, while their other chats go on.
- **Should anything outlast a restart?** Here nothing does. A call is its connection, and the supervisor's figures count from when the server started.

## Rules that must always hold
1. I'm never passed over for a later customer with the same topic, language and priority.
2. I'm never connected to an agent who doesn't speak my language, however long I wait.
3. As an agent, I never have more chats than I said I could juggle.
4. If my agent drops, I'm back in line with my original arrival time.
5. I get a less expert agent only once I've waited for a better one, and I'm not left waiting while an agent who is good enough is free.
6. As an agent, I get no new chat during my breather.
7. What I say goes only to the other person in my chat.
