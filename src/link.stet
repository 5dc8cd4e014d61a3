// How long a client's TCP connection may be silent.
import net
import sockets { OptionValue, SocketOption }
import server/listener { Connection }

// The system drops a connection whose other end hasn't answered for this long. It starts counting
// again when it's first given something to send, so a dead one can last twice as long. It also
// doubles the time between tries, so after a cut of 30 s, the next one may not come until 60 s.
const answer_timeout = 80s

// Someone who is quiet is probed after this long, and then often enough to outlast such a cut.
const probe_after = 30s
const probe_interval = 5s

// Lets a client sit in silence for as long as they like, but has a connection that dies silently
// end within 200 seconds. Keepalive alone isn't enough for that, since it stops while anything that
// was sent is unanswered.
pub fn keep_while_alive(edit connection: Connection) {
  connection.idle_timeout = forever
  set(connection.socket, :keepalive_idle, :time(probe_after))
  set(connection.socket, :keepalive_interval, :time(probe_interval))
  set(connection.socket, :user_timeout, :time(answer_timeout))
}

fn set(socket: net.Conn, option: SocketOption, value: OptionValue) {
  if Sockets.set_option(socket, option, value) is :failed(why) {
    Log.line("couldn't set {option.name} on a connection: {why}")
  }
}
