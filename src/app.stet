// The state of the game, and what the player can do to it. This module knows nothing about keys.
import colors { ColorSupport }
import cores
import ./glimpse { Glimpse }
import ./history { DayIsOver, History, Wave }
import ./land { Tile, Tool }
import ./replay { Replay }
import ./river { River }
import ./saved_game { SavedGame }
import ./shelf { Day }
import ./story { Story, Summary }

pub const ticks_per_second = 10

pub table Speed | ticks_per_frame: Size | period: Duration | title: Str {
  normal        | 1                     | 100ms            | "1×"
  fast          | 2                     | 50ms             | "4×"
  slow          | 1                     | 400ms            | "¼×"
}

// `largest` has the largest crossing of each branch, or none if nobody went in. While
// `is_asking`, the next key says whether to forget the selected one.
pub data Comparison { largest: List<Summary?>, selected: Size, is_asking: Bool = false }

pub type Screen = choosing_river | bank | help | replay(Replay) | branches(Comparison)

// What came of the player's last key, if that needs saying. It gives way to news of the day: a
// crossing that starts or stops, or the verdict.
pub type Notice =
  | refused(land.Refusal)
  | day_is_over
  | branched
  | nothing_to_replay
  | only_branch
  | not_saved(reason: Text)

// Each river keeps its own day, so that the player can come back to it. `river` is the one shown,
// and `glimpse` is of that river, while its day is on the shelf.
//
// `save_failure` is why the last save failed, if it did. `is_forged` is set once a saved day hasn't
// come out as its diary says, which ends the game.
pub data App {
  days: List<Day>,
  river: Size = 0,
  glimpse: Glimpse = :not_begun,
  screen: Screen = :choosing_river,
  is_running: Bool = false,
  speed: Speed = :normal,
  cursor: Tile = Tile { column: 19, row: 10 },
  shows_sight: Bool = false,
  color_support: ColorSupport = :true_color,
  notice: Notice? = none,
  is_save_due: Bool = false,
  save_failure: Text? = none,
  is_forged: Bool = false,
} where river < days.size

pub fn App.new(rivers: [River]) -> App {
  require not rivers.is_empty()

  App { days: rivers.map(source => Day.open(History.new(source))) }
}

pub fn App.restore(rivers: [River], game: SavedGame) -> App {
  require game.river < game.diaries.size == rivers.size

  days = List.filled_by(rivers.size, at => Day.saved(rivers[at], game.diaries[at]))
  App { days, river: game.river, cursor: game.cursor }
}

pub fn App.saved(self) -> SavedGame {
  SavedGame { diaries: @days.map(day => day.diary()), river: @river, cursor: @cursor }
}

// The notice goes like any other, but `save_failure` stays until a save works.
pub fn App.report_failed_save(edit self, reason: Str) {
  @save_failure = reason
  @notice = :not_saved(reason)
}

// The selected river's day.
pub fn App.day(self) -> read Day { @days[@river] }

// The history of that day, which has to be open.
pub fn App.history(self) -> edit History {
  match edit @days[@river] {
    :open(history) => history
    :shelved(_) => panic("a day is opened before it's played")
  }
}

pub fn App.open(edit self, screen: Screen) { (@screen, @is_running) = (screen, false) }

pub fn App.select_river(edit self, position: Size) {
  require position < @days.size

  if position != @river { (@river, @glimpse) = (position, :not_begun) }
}

pub fn App.step_glimpse(edit self) {
  if @days[@river] is :shelved(kept) { @glimpse.step(kept) }
}

pub fn App.leave_menu(edit self) {
  @glimpse = :not_begun
  @open(:bank)
}

// True if the player has left the menu for a day that's still on the shelf. Its bank can't be drawn
// until opening.stet has taken it off.
pub fn App.is_opening(self) -> Bool {
  @screen is :bank and @day() is :shelved(_) and not @is_forged
}

pub fn App.open_replay(edit self, wave: Wave? = none) {
  if Replay.new(@history(), wave) is some(found) {
    @open(:replay(found))
  } else {
    @notice = :nothing_to_replay
  }
}

// With many branches this takes seconds, so other tasks run meanwhile. A signal cuts it short.
pub fn App.open_branches(edit self) {
  branches = @history().branches
  largest =
    cores.compute(() => branches.map(branch => Story.new(branch).summary_of_largest())) else return

  @open(:branches(Comparison { largest, selected: @history().position }))
}

pub fn App.switch_branch(edit self, position: Size) {
  @history().switch_to(position)
  @open(:bank)
}

pub fn App.ask_to_forget(edit self) {
  if @history().branches.size == 1 {
    @notice = :only_branch
  } else if edit @screen is :branches(comparison) {
    comparison.is_asking = true
  }
}

// Answers the question whether to forget the selected branch. Does nothing if it isn't being asked.
pub fn App.answer(edit self, is_yes: Bool) {
  // No day changes without a yes to the question, and then a save is due.
  claim if is_yes and (old @screen) is :branches(before) and before.is_asking {
    @is_save_due
  } else {
    identical(@days, old @days)
  }

  // One question is never answered twice.
  claim if @screen is :branches(after) { not after.is_asking }

  :branches(asked) = @screen else return
  var comparison = Comparison { ..asked, is_asking: false }
  if asked.is_asking and is_yes {
    @history().forget(asked.selected)
    comparison.largest.remove(asked.selected)
    comparison.selected = min(asked.selected, @history().branches.size - 1)
    @is_save_due = true
  }

  @screen = :branches(comparison)
}

// Goes back to the bank, paused at this time and place.
pub fn App.visit(edit self, tick: Size, tile: Tile) {
  @seek(tick)
  @cursor = tile
  @open(:bank)
}

// A branch's verdict is saved when it's first reached.
fn App.seek(edit self, tick: Size) {
  had_verdict = @history().branch().latest.is_over()
  @history().seek(tick)
  if not had_verdict and @history().now.is_over() { @is_save_due = true }
}

pub fn App.toggle_running(edit self) {
  @is_running = not @is_running and not @history().now.is_over()
}

pub fn App.change_speed(edit self) { @speed = Speed.all[(Int(@speed) + 1) % Speed.all.size] }

pub fn App.play_frame(edit self) {
  was_empty = @history().now.swimmer_count() == 0
  @seek(@history().now.tick + @speed.ticks_per_frame)
  (is_empty, is_over) = (@history().now.swimmer_count() == 0, @history().now.is_over())
  if is_over { @is_running = false }
  if is_over or is_empty != was_empty { @notice = none }
}

// Pauses, and moves through the day. It stops at dawn, and at the day's end.
pub fn App.skip(edit self, ticks: Int) {
  @is_running = false
  @seek(max(@history().now.tick + ticks, 0))
}

pub fn App.skip_to_dawn(edit self) { @skip(-@history().now.tick) }

pub fn App.skip_to_end(edit self) {
  while not @history().now.is_over() { @skip(river.flood_tick) }
}

// The cursor stops at the edge of the map.
pub fn App.move_cursor(edit self, right: Int, down: Int) {
  @cursor = Tile {
    column: (@cursor.column + right).clamp(0, land.columns - 1),
    row: (@cursor.row + down).clamp(0, land.rows - 1),
  }
}

pub fn App.shape(edit self, tool: Tool) {
  cursor = @cursor
  @change_land((edit history) => history.shape(tool, cursor))
}

pub fn App.take_back(edit self) {
  cursor = @cursor
  @change_land((edit history) => history.take_back(cursor))
}

fn App.change_land(edit self, change: fn(edit History) fails land.Refusal | DayIsOver) {
  was_rewound = @history().is_rewound()
  change(edit @history()) catch e {
    @notice = match e {
      land.Refusal(reason) => :refused(reason)
      DayIsOver(_) => :day_is_over
    }

    return
  }

  @notice = if was_rewound { :branched } else { none }
  @is_save_due = true
}
