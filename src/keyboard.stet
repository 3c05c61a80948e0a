// Reads each key as it's typed, and keeps it until the game is ready.
//
// Only a pause tells Esc and then `[` from the start of an arrow key. Bytes that were left waiting
// in the terminal would lose their pauses.
import queue { Queue }
import tasks
import extra/tui { InputParser }

// Past this many bytes, the rest wait in the terminal.
const backlog_size = 64 << 10

// Esc as kitty's protocol spells it, which can't be the start of anything else. So the view never
// takes Esc and a quick letter for Alt and that letter, and has no need of `uses_alt: false`.
const whole_escape = "\x1b[27u"

// The keys that wait their turn, as bytes that mean the same however soon the next ones follow.
pub shared port Backlog = Queue<u8> { handle }

pub fn new_backlog() -> Queue<u8> { Queue<u8>.new(backlog_size) }

fn backlog(take request: queue.Request<u8>) -> queue.Response<u8> { Backlog.handle(request) }

// Fills the backlog from standard input, until it's canceled.
pub fn listen(max_paste_bytes: Size) {
  var parser = InputParser.new(max_paste_bytes), is_open = true
  while is_open {
    match tasks.limit_waits(parser.next_timeout() else forever, () => Stdin.read(backlog_size)) {
      :ok(bytes) => parser.push(bytes)
      :timed_out if not tasks.is_canceled() => parser.flush()
      else => {
        parser.flush()
        is_open = false
      }
    }

    while parser.next_without_alt() is some(event) {
      for byte in spelling(event, parser.last_bytes()) { _ = queue.put(backlog, byte) }
    }
  }

  // The game still has to play what's left.
  queue.close(backlog)
  _ = tasks.sleep(forever)
}

// `sent` is what the terminal sent for the event.
fn spelling(event: tui.Event, sent: [u8]) -> List<u8> {
  match event {
    :key(:escape, :plain) => copy whole_escape.bytes
    :paste(text) => concat(["\x1b[200~", text, "\x1b[201~"])
    :unknown(_) => []
    else => copy sent
  }
}

// A standard input that reads the backlog.
pub data Relay {}

pub Relay is Stdin {
  forward read_into, open_file, stat_file

  fn read(self, max_bytes: Int) -> Stdin.read {
    match queue.pop_many(backlog, max_bytes) {
      :ok(bytes) => :ok(bytes)
      :done => :closed
      :not_yet => :timed_out
    }
  }
}
