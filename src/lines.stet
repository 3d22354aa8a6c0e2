// Reads a logged-in broker's lines. When memory is short, the listener ends connections that it
// sees waiting for the rest of a line, whoever's they are. So the start of a line is taken out of
// its buffer and kept here, and the only wait is one that it never ends in that way.
import net
import tasks
import server/listener

pub const max_size = 256
pub const longest_pause = 60s

// A line that's cut down to this is still too long, even without a `\r`.
const most_kept = max_size + 2

// What has arrived of the next line, if anything, and when more of it is due.
pub type Reader { start: List<u8> = [], due: MonotonicTime? = none }

pub fn Reader.new() -> Reader { Reader {} }

// Returns the next line without its ending, or none if `test` is true before all of it has arrived.
// `test` is tried whenever `key` is woken. It fails with `:too_long` at the end of a line that's
// over `max_size`, and can then go on to the next.
pub fn Reader.next_or(
  edit self,
  edit connection: listener.Connection,
  key: tasks.Notify,
  test: concurrent nonblocking fn() -> Bool,
) -> List<u8>? fails listener.EndReason {
  loop {
    // A broker may be quiet between lines. TCP keepalive drops a dead one.
    time_left = if @due is some(moment) { moment - Clock.monotonic() } else { forever }
    match connection.wait_for_input_or(key, time_left, test) {
      :input => {}
      :condition_met => return none
      :timed_out => {
        if net.read_would_block(connection.socket) { fail :idle }
        connection.fill_buffer()  // This came while the server was busy, or was sending updates.
      }
    }

    (piece, rest) = connection.buffered().cut('\n')
    has_ended = rest is not none
    @start.extend(piece.first_items(most_kept - @start.size))
    connection.skip(piece.size)
    if has_ended { break }
    @due = Clock.monotonic() + longest_pause
  }

  _ = connection.read_exact(1)  // Unlike `skip`, a read lets other tasks run during a burst.
  kept = replace(edit self, Reader.new()).start
  line = kept.strip_suffix("\r") else kept
  if line.size > max_size { fail :too_long }
  line
}
