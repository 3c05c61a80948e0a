import system { FakeStdin }
import extra/tui { Event }

// What a terminal sends for each of some keys, and what the game should be given.
const strokes: List<(Str, Event?)> = [
  ("\x1b", Event.key(:escape, :plain)),
  ("[", Event.key(:char('['), :plain)),
  ("]", Event.key(:char(']'), :plain)),
  ("O", Event.key(:char('O'), :plain)),
  ("A", Event.key(:char('A'), :plain)),
  ("1", Event.key(:char('1'), :plain)),
  ("é", Event.key(:char('é'), :plain)),
  ("\x03", Event.key(:char('c'), :ctrl)),
  ("\x1b[A", Event.key(:up, :plain)),
  ("\x1b[1;2D", Event.key(:left, :shift)),
  ("\x1b[200~dy\x1b[201~", Event.paste("dy")),
  ("\x1b[E", none),
]

type Stroke = Int where 0 <= it < 12
type Tenths = Int where 0 <= it < 50
type ReadSize = Int where 1 <= it <= 4096

// Reads the backlog to its end, with no regard for pauses.
fn events_after(busy: Duration, read_size: ReadSize) -> List<Event> {
  _ = tasks.sleep(busy)
  var parser = InputParser.new(100), events = List<Event>()
  with Stdin = Relay {} {
    while Stdin.read(read_size) is :ok(bytes) { parser.push(bytes) }
  }

  while parser.next_without_alt() is some(event) { events.push(event) }
  events
}

test "however long the game is busy, it gets each key as it was typed" (
  typed: List<Stroke>,
  busy: Tenths,
  read_size: ReadSize,
) with Stdin = FakeStdin.new([]), Backlog = new_backlog() {
  run_as_written()
  for at, stroke in typed { Stdin.after(100ms * at, strokes[stroke].0.bytes) }
  events = tasks.cancel_when(() => events_after(100ms * busy, read_size), () => listen(100))
  expect events == typed.filter_map(stroke => strokes[stroke].1)
}

test "an arrow whose bytes come apart is still an arrow"
    with Stdin = FakeStdin.new([]), Backlog = new_backlog() {
  run_as_written()
  for at, byte in "\x1b[A".bytes { Stdin.after(10ms * at, [byte]) }
  expect tasks.cancel_when(() => events_after(1s, 9), () => listen(100)) == [Event.key(:up, :plain)]
}
