// Plays the game with no terminal.
import json
import extra/term_ui as ui
import extra/tui { Color, Dimension, Frame, Style }
import ./app { App }
import ./opening
import ./river { River }
import ./saved_game
import ./view

pub const up = "\x1b[A"
pub const down = "\x1b[B"
pub const right = "\x1b[C"
pub const left = "\x1b[D"
pub const escape = "\x1b"

// At The First Six, with the cursor where it starts, these open two paths and ease a bank.
pub const winning_work = "plpkkhhe"

// These watch that river fizzle, rewind, and carry it in a second branch with that work.
pub const fizzle_then_win = "nr{winning_work}n"

// After those, these rewind, ease one more bank, and carry it sooner in a third branch.
pub const dearer_win = "rhen"

// At The Chute, these ease seven ways out, which carries it, or four, which gets the herd over in a
// crush.
pub const seven_ways_out = "KkkkHlelelelelellele"
pub const four_ways_out = "Kkkkehelllele"

pub data Player { state: App, session: ui.Session, frame: Frame, screen: Text = "" }

// A player at the menu. Most tests need just one river, and start with `at_bank`.
pub fn Player.new(rivers: [River], size: (Int, Int) = (80, 24)) -> Player {
  Player.starting(App.new(rivers), size)
}

pub fn Player.starting(take state: App, size: (Int, Int)) -> Player {
  var player = Player { state, session: ui.Session.new(size), frame: Frame.new(size) }

  player.look()
  player
}

// A player who has chosen this river, in a game that has no other, and then pressed these keys.
pub fn at_bank(source: River, keys: Str = "", size: (Int, Int) = (80, 24)) -> Player {
  var player = Player.new([source], size)
  player.press("\r" + keys)
  player
}

pub fn Player.look(edit self) {
  edit state = @state
  @frame = @session.render((edit provider) => with ui.View = edit provider {
    opening.open_if_due(edit state, before_waiting: _ => {})
    expect not state.is_forged
    view.show(edit state)
  })

  @screen = @frame.text()
}

// Quits, and starts a new game from the bytes that this one would have saved.
pub fn Player.restart(edit self) {
  rivers = @state.days.map(day => copy day.source())
  version = saved_game.fingerprint(rivers)
  game = saved_game.decode(@state.saved().encode(version), rivers, version)
  self = Player.starting(App.restore(rivers, game), (@frame.columns, @frame.rows))
}

pub fn Player.press(edit self, keys: Str) {
  @session.send_keys(keys)
  @look()
}

pub fn Player.wait(edit self, time: Duration) {
  for _ in 0..time.ms() / 50 {
    @session.advance(50ms)
    @look()
  }
}

pub fn Player.sees(self, text: Str) -> Bool { @screen.contains(text) }

// Like `sees`, for a paragraph that may have wrapped.
pub fn Player.reads(self, text: Str) -> Bool { single_spaced(@screen).contains(text) }

pub fn single_spaced(text: Str) -> Text { text.words().list().join(" ") }

// The bank's advice, notice or verdict, on a screen of 80 by 24.
pub fn message_row(screen: Str) -> Text { screen.lines()[22].trim() }

// The hint, question or notice among the branches, or the first row of an ending in the replay.
pub fn second_row(screen: Str) -> Text { screen.lines()[1].trim() }

pub fn Player.header(self) -> Text { @screen.lines()[0] }

pub fn Player.tick(self) -> Int { @state.history().now.tick }

// Each row of a frame, as its characters with their styles.
pub fn cells(frame: Frame) -> List<List<(Char, Style)>> {
  frame.runs().map(row => row.flat_map(run => run.text.char_list().map(char => (char, run.style))))
}

// The columns at which the timeline in this row has a mark.
pub fn Player.timeline_marks(self, row: Size) -> List<Size> {
  line = cells(@frame)[row]
  List<Size>.filled_by(line.size, column => column).filter(column => line[column].1.reverse)
}

// A character as the eye has it, with reverse video worked out. `ink` is none for a blank.
pub data Seen { glyph: Char, ink: Text?, paper: Text }

fn color_name(color: Color, usual: Str) -> Text {
  if color is :usual { usual } else { json.encode(Style { color }) }
}

// What's on a terminal of this size once it has been sent this output.
pub fn on_terminal(output: Str, columns: Dimension, rows: Dimension) -> List<List<Seen>> {
  var pane = tui.Pane.new(columns, rows, 0)
  _ = pane.push(output.bytes)
  cells(pane.frame(0)).map(line => List.filled_by(columns, column => {
    (glyph, style) = line.get(column) else (' ', Style {})
    (front, back) = (color_name(style.color, "light"), color_name(style.background, "dark"))
    (ink, paper) = if style.reverse { (back, front) } else { (front, back) }
    Seen { glyph, ink: if glyph == ' ' { none } else { ink }, paper }
  }))
}
