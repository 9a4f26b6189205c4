// The network's side of a player's connection.
import net
import sockets { SocketOption }

// How long the other end may leave a probe or a reply unanswered. TCP doubles its wait at each
// retry, so it can take a minute to find that an outage of half that is over.
pub const patience = 70s

// News that's sent just before the probes give up starts the wait again.
expect 30s * 2 < patience and patience * 2 < 3m

const probe_gap = 10s

// Has the system end the connection once its other end stops answering.
pub fn limit_silence(socket: net.Conn) {
  limits: [(SocketOption, Duration); 3] = [
    (:keepalive_idle, probe_gap),
    (:keepalive_interval, probe_gap),
    (:user_timeout, patience),
  ]
  for (option, time) in limits {
    if Sockets.set_option(socket, option, :time(time)) is :failed(reason) {
      Log.line("can't set a connection's {option}: {reason}")
    }
  }
}
