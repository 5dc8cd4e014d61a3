// Matching happens in rounds, and not after each event. Time alone can make a match possible, and
// however fast people come and go, the work that grows with the line is done only once a round.
import shared_state
import tasks
import ./state { Shared }

const round_interval = 250ms

pub fn run() {
  while tasks.sleep(round_interval) is :woke {
    tasks.isolated(
      () => shared_state.change(Shared, (state, tx) => state.hold_round(edit tx))
    ) catch why {
      Log.line("a round failed: {why}")
    }
  }
}
