// The network's side of a player's connection: plain lines in, at a fair pace, and text out.
//
// A Link has all that the game keeps about that. The listener only lends its Connection, so a Link
// can't hold it, and is given it for each read.
import net
import rate_limit { Bucket, BucketLimit }
import sockets { SocketOption }
import tasks
import unicode
import server/listener { Connection, EndReason }
import server/saved_state { Watch }

pub const max_line_bytes = 500

// How long the other end may leave a probe or a reply unanswered. TCP doubles its wait at each
// retry, so it can take a minute to find that an outage of half that is over.
const patience = 70s

const probe_gap = 10s

// This is faster than anyone types, but keeps one pasted flood from drowning out the green.
const pace: BucketLimit = BucketLimit { n: 5, per: 1s, burst: 30 }

const max_lines_unanswered = 100
const max_read_ahead = 64 << 10  // enough for that many of the longest lines

// News that's sent just before the probes give up starts the wait again.
expect 30s * 2 < patience and patience * 2 + pace.per * max_lines_unanswered / pace.n < 3m

pub type Link {
  socket: net.ConnId,
  breath: Bucket,
  lines_left: Int? = none,    // This counts down from when a reply has failed.
  is_skipping: Bool = false,  // from when a line turns out to be too long until it ends
}

pub fn Link.new(socket: net.ConnId) -> Link {
  limit_silence(socket)
  Link { socket, breath: Bucket.full(pace, Clock.monotonic()) }
}

// Has the system end the connection once its other end stops answering.
fn limit_silence(socket: net.Conn) {
  limits: [(SocketOption, Duration); 3] = [
    (:keepalive_idle, probe_gap),
    (:keepalive_interval, probe_gap),
    (:user_timeout, patience),
  ]
  for (option, time) in limits {
    if Sockets.set_option(socket, option, :time(time)) is :failed(reason) {
      Log.line("can't set a connection's {option}: {reason}")
    }
  }
}

// ## Sending

// Once a reply has failed, the rest are dropped. This doesn't go through the Connection, which
// would then refuse to give up the lines that have arrived.
pub fn Link.send(edit self, text: Str) {
  if text.is_empty() or @lines_left is not none { return }
  match net.write_counted(@socket, text, patience).0 {
    :sent => {}
    :canceled => fail EndReason.draining
    else => @lines_left = max_lines_unanswered
  }
}

// ## Reading

// Returns none if the line isn't plain text, and fails if it's too long or too late. Unlike the
// listener's idle timeout, the deadline isn't put off by anything that the client sends.
pub fn Link.read_line_by(edit self, edit connection: Connection, deadline: MonotonicTime) -> Text? {
  @prepare_to_read(edit connection)
  time_left = deadline - Clock.monotonic()
  if time_left <= 0s { fail EndReason.idle }
  @admit(tasks.limit_waits(time_left, () => connection.read_line(max_line_bytes)))
}

pub type Input =
  | line(Text)
  | not_plain
  | too_long     // This comes once, when the line ends.
  | nothing_yet  // There's news to send first, or a line that's too long hasn't ended.

// Waits for a line or for news, however long that takes.
pub fn Link.read_line_or(edit self, edit connection: Connection, news: Watch) -> Input {
  connection.idle_timeout = forever  // A visitor may only listen.
  @prepare_to_read(edit connection)
  if @is_skipping { return @skip_line_or(edit connection, news) }

  line = (connection.read_line_or(max_line_bytes, news.key, () => news.is_due()) catch :too_long {
    @is_skipping = true
    return :nothing_yet
  }) else return :nothing_yet

  if @admit(line) is some(text) { :line(text) } else { :not_plain }
}

// Drops what arrives next of a line that's too long.
fn Link.skip_line_or(edit self, edit connection: Connection, news: Watch) -> Input {
  if connection.wait_for_input_or(news.key, forever, () => news.is_due()) is not :input {
    return :nothing_yet
  }

  ending = connection.buffered().find('\n')
  connection.skip(if ending is some(at) { at + 1 } else { connection.buffered_size() })
  if ending is none { return :nothing_yet }

  @is_skipping = false
  @keep_pace()
  :too_long
}

// Takes in what has arrived. Once a reply has failed, this fails if there's no more to carry out.
fn Link.prepare_to_read(edit self, edit connection: Connection) {
  // On some systems, the reset that a reply provokes discards the input that hasn't been read.
  while connection.buffered_size() < max_read_ahead and Net.peek(@socket) is :has_input {
    connection.fill_buffer() catch :closed { break }
  }

  input = Net.peek(@socket)
  if input is :broken and @lines_left is none { @lines_left = max_lines_unanswered }
  if @lines_left is some(left) {
    would_wait = input is :quiet and not connection.buffered().has('\n')
    if left == 0 or would_wait { fail EndReason.aborted }
  }

  connection.mark_idle()
}

// Every line that isn't too long comes through here. Returns none if it isn't plain text.
fn Link.admit(edit self, line: [u8]) -> Text? {
  @keep_pace()
  printable(line)
}

// Counts a line, and delays it if it has come too soon. Even one that can't be used counts.
fn Link.keep_pace(edit self) {
  if @lines_left is some(left) { @lines_left = left - 1 }
  while @breath.try_take(pace, Clock.monotonic()) is :wait(delay) {
    if tasks.sleep(delay) is not :woke { fail EndReason.draining }
  }
}

// With a control character, one player's words could pass for another's, or garble a terminal.
fn printable(line: [u8]) -> Text? {
  claim if result is some(text) {
    every char in text.chars { Int(char) >= 32 and not (127 <= Int(char) < 160) }
  }

  text = unicode.trim(try line.utf8())
  if text.char_list().any(char => char.is_unsafe_to_print()) { none } else { text }
}
