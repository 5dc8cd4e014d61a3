// What the system is asked to do for a client's TCP connection.
import net
import sockets { OptionValue, SocketOption }

// The system drops a connection whose other end hasn't answered for this long. It starts counting
// again when it's first given something to send, so a dead one can last twice as long. It also
// doubles the time between tries, so after a cut of 30 s, the next one may not come until 60 s.
const answer_timeout = 80s

// Someone who is quiet is probed after this long, and then often enough to outlast such a cut.
const probe_after = 30s
const probe_interval = 5s

// Has a connection that dies silently end within 200 seconds. Keepalive alone isn't enough, since
// it stops while anything that was sent is unanswered.
pub fn notice_if_dead(socket: net.Conn) {
  set(socket, :keepalive_idle, :time(probe_after))
  set(socket, :keepalive_interval, :time(probe_interval))
  set(socket, :user_timeout, :time(answer_timeout))
}

fn set(socket: net.Conn, option: SocketOption, value: OptionValue) {
  if Sockets.set_option(socket, option, value) is :failed(why) {
    Log.line("couldn't set {option.name} on a connection: {why}")
  }
}
