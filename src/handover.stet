// A sign-in replaces the agent's earlier one, whose lines then count for nothing. So an agent who
// closes and comes straight back waits for their last lines to be carried out.
import net
import tasks

// Those lines aren't read while a write is blocked, which can take a minute.
const longest_wait = 2s

pub shared port Handover = LatestSockets { put }

pub type LatestSockets { by_agent: Map<Text, net.ConnId> = Map() }

pub fn new() -> LatestSockets { LatestSockets {} }

fn LatestSockets.put(edit self, agent: Text, socket: net.ConnId) -> net.ConnId? {
  @by_agent.put(agent, socket)
}

// Waits while the agent's earlier connection has input or a close that's yet to be dealt with.
pub fn wait_for_last_lines(agent: Text, socket: net.ConnId) {
  earlier = Handover.put(agent, socket) else return
  tasks.limit_waits(longest_wait, () => {
    while Net.is_open(earlier) and Net.peek(earlier) is not :quiet and tasks.sleep(5ms) is :woke {}
  })
}
