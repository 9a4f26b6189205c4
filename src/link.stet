// The network's side of a player's connection.
import net
import rate_limit { Bucket, BucketLimit }
import sockets { SocketOption }
import tasks
import server/listener { Connection, EndReason }

// How long the other end may leave a probe or a reply unanswered. TCP doubles its wait at each
// retry, so it can take a minute to find that an outage of half that is over.
const patience = 70s

const probe_gap = 10s

// This is faster than anyone types, but keeps one pasted flood from drowning out the green.
const pace: BucketLimit = BucketLimit { n: 5, per: 1s, burst: 30 }

const max_lines_unanswered = 100
const max_read_ahead = 64 << 10  // enough for that many of the longest lines

// News that's sent just before the probes give up starts the wait again.
expect 30s * 2 < patience and patience * 2 + pace.per * max_lines_unanswered / pace.n < 3m

pub type Link {
  socket: net.ConnId,
  breath: Bucket,
  lines_left: Int? = none,  // This counts down from when a reply has failed.
}

pub fn Link.new(socket: net.ConnId) -> Link {
  limit_silence(socket)
  Link { socket, breath: Bucket.full(pace, Clock.monotonic()) }
}

// Has the system end the connection once its other end stops answering.
fn limit_silence(socket: net.Conn) {
  limits: [(SocketOption, Duration); 3] = [
    (:keepalive_idle, probe_gap),
    (:keepalive_interval, probe_gap),
    (:user_timeout, patience),
  ]
  for (option, time) in limits {
    if Sockets.set_option(socket, option, :time(time)) is :failed(reason) {
      Log.line("can't set a connection's {option}: {reason}")
    }
  }
}

// Once a reply has failed, the rest are dropped. This doesn't go through the Connection, which
// would then refuse to give up the lines that have arrived.
pub fn Link.send(edit self, text: Str) {
  if text.is_empty() or @lines_left is not none { return }
  match net.write_counted(@socket, text, patience).0 {
    :sent => {}
    :canceled => fail EndReason.draining
    else => @lines_left = max_lines_unanswered
  }
}

// Call this before each read. Once a reply has failed, it fails if there's no more to carry out.
pub fn Link.prepare_to_read(edit self, edit connection: Connection) {
  // On some systems, the reset that a reply provokes discards the input that hasn't been read.
  while connection.buffered_size() < max_read_ahead and Net.peek(@socket) is :has_input {
    connection.fill_buffer() catch :closed { break }
  }

  input = Net.peek(@socket)
  if input is :broken and @lines_left is none { @lines_left = max_lines_unanswered }
  if @lines_left is some(left) {
    would_wait = input is :quiet and not connection.buffered().has('\n')
    if left == 0 or would_wait { fail EndReason.aborted }
  }

  connection.mark_idle()
}

// Counts a line, and delays it if it has come too soon. Even one that can't be used counts.
pub fn Link.keep_pace(edit self) {
  if @lines_left is some(left) { @lines_left = left - 1 }
  while @breath.try_take(pace, Clock.monotonic()) is :wait(delay) {
    if tasks.sleep(delay) is not :woke { fail EndReason.draining }
  }
}
