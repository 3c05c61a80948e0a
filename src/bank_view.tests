import ./land { Row, Tile }
import ./onlooker { Account, needed_by, seen_by }
import ./playing { Player, at_bank, message_row, seven_ways_out, up }
import ./river { River }
import ./rivers
import ./samples { dead_end, rough_river, sample_river }
import ./world { World }

test "the day waits for Space, runs at ten ticks a second, and pauses again" {
  var player = at_bank(sample_river())
  player.wait(1s)
  expect player.tick() == 0 and player.sees("paused")
  player.press(" ")
  player.wait(1s)
  expect player.tick() == 10 and player.sees("1.0s ▶ 1×")
  player.press("f")
  player.wait(1s)
  expect player.tick() == 50
  player.press(" ")
  player.wait(1s)
  expect player.tick() == 50
}

test "at a quarter speed, the clock goes on by a tenth every 400 ms" {
  var player = at_bank(rivers.all[0], "ff")
  expect player.header().contains("0.0s paused ¼×")
  player.press(" ")
  for tenths in 1..=5 {
    player.wait(350ms)
    expect player.tick() == tenths - 1
    player.wait(50ms)
    expect player.header().contains("0.{tenths}s ▶ ¼×")
  }

  player.press(" f")
  expect player.header().contains("paused 1×")
}

test "the header shows the water rise at ten seconds, and the flood come at ninety" {
  var player = at_bank(rivers.all[0])
  for (keys, clock, water) in [
    ("]]]]],", "9.9s", "water +0, flood 90s"),
    (".", "10.0s", "water +1, flood 90s"),
    ("n,", "89.9s", "water +8, flood 90s"),
    (".", "90.0s", "in flood"),
  ] {
    player.press(keys)
    expect player.header().contains(" {clock} ") and player.header().contains(water)
  }
}

test "the timeline shows the swimmers as far as the day has run, and marks the moment" {
  row = 19
  var player = at_bank(rivers.all[0])
  expect player.screen.lines()[row] == "·".repeat(80) and player.timeline_marks(row) == [0]
  played = "─".repeat(6) + "▁".repeat(3) + "─".repeat(9) + "·".repeat(62)
  player.press("]".repeat(10))
  expect player.screen.lines()[row] == played and player.timeline_marks(row) == [17]
  player.press("r")
  expect player.screen.lines()[row] == played and player.timeline_marks(row) == [0]
}

test "rewinding shows the same herd as before, and stops at dawn" {
  var player = at_bank(sample_river(), "]]].")
  map_then = player.screen.lines()[1..19].join("\n")
  player.press("]]][[[.,")
  expect player.tick() == 61 and player.screen.lines()[1..19].join("\n") == map_then
  player.press(each("r", "[[[["))
  expect player.tick() == 0
}

test "the day stops at its end, with a verdict" {
  var player = at_bank(sample_river(), "n[ f")
  player.wait(1s)
  expect player.sees("Fizzled: 60 of 100 got across") and not player.state.is_running
}

// The cursor starts at column 19 of row 10, just behind the sample's brush.
test "the three tools change the map and spend work, and x gives it back" {
  var player = at_bank(sample_river(), "g" + up + "pkke")
  expect player.sees("work left 4") and player.sees("[//]") and player.sees("Way down, current 2.")
  player.press("x")
  expect player.sees("work left 6") and player.sees("[▀▀]")
}

test "a refusal is explained until the next key" {
  (keys, reason) = each(
    ("p", "only be opened through brush"),
    ("e", "Only a steep bank"),
    ("kg", "only be laid on open ground"),
    ("glglglg", "That takes 3 work"),
    ("x", "haven't done any work"),
    (".g.x", "done at 0.1s"),
    ("ng", "Press r or [ to rewind"),
  )

  var player = at_bank(sample_river(), keys)
  expect player.sees(reason)
  player.press("l")
  expect not player.sees(reason)
}

test "work after a rewind says that it starts a branch" {
  var player = at_bank(sample_river(), "]rg")
  expect player.sees("new branch") and player.state.history().branches.size == 2
}

test "the cursor leaps, and stops at the edge" {
  var player = at_bank(sample_river(), "L\x1b[1;2A")
  expect player.state.cursor == Tile { column: 24, row: 5 }
  player.press("KKLLLL")
  expect player.state.cursor == Tile { column: 39, row: 0 }
}

test "the cursor's line names the ground, and gives the current at the river" {
  var player = at_bank(rivers.all[0])
  for (keys, report) in [
    ("", "Brush."),
    ("kk", "Way down, current 2."),
    ("hh", "Steep bank, current 2."),
    ("k", "River: 0 swimming, current 2."),
    ("K", "Far side."),
  ] {
    player.press(keys)
    expect player.screen.lines()[21].trim() == report
  }
}

test "the cursor's line says what the animals there see and need" {
  var player = at_bank(sample_river(), "]]")
  now = player.state.history().now
  watcher = now.herd.first_where(member => member.band == 1) else panic("there's a second band")
  player.state.cursor = watcher.tile()
  player.look()
  expect player.sees("waiting. They see 0 crossing, and need ")
}

test "the player is told as soon as a crossing has stopped" {
  var player = at_bank(rivers.all[0], "]]]]")
  expect player.sees("6 swim") and not player.sees("The water is empty")
  player.press("]]")
  expect player.sees("The water is empty after 6 went in")
}

test "the counts on the screen are the herd's, and add up to it all day" {
  var player = at_bank(rough_river())
  while not player.state.history().now.is_over() {
    player.press(if player.state.history().now.swimmer_count() > 0 { "." } else { "]" })
    now = player.state.history().now
    hesitating = now.herd.count(member => now.is_hesitating(member))
    swimming = now.herd.count(member => member.activity is :swimming(_))
    swept = now.herd.count(member => member.activity is :swept(_))
    across = now.herd.count(member => member.activity is :across)
    rest = 100 - hesitating - swimming - swept - across
    expect player.screen.lines()[20].trim()
      == "{rest} wait  {hesitating} hesitate  {swimming} swim  {swept} swept  {across}/90 across  crush {now.crushed}/5"

    is_red = player.frame.runs()[20]
      .any(run => run.text.contains("crush") and run.style.color == palette.swept)

    expect is_red == (now.crushed > 5)
  }

  expect player.sees("A crush: {player.state.history().now.crushed} sweeps out of jams")
  player.press("m")
  expect not player.sees("Carried")
}

test "the cursor's line gives the true figures for every tile where animals wait" {
  var player = at_bank(rough_river(), "]]]")
  now = player.state.history().now
  waiting = now.herd.filter(member => member.activity is :waiting)
  expect waiting.any(member => seen_by(now, member) > 0)
  for tile, group in waiting.group_by(member => member.tile()) {
    needs = group.map(member => needed_by(now, member)).sorted()
    (least, most) = (needs[0], needs[needs.size - 1])
    range = if least == most { "{least}" } else { "{least} to {most}" }
    player.state.cursor = tile
    player.look()
    expect player.sees(
      ": {group.size} waiting. They see {seen_by(now, group[0])} crossing, and need {range}."
    )
  }
}

// Returns how many lulls the day has, after checking the count in each.
fn checked_lulls(source: River) -> Size {
  account = Account.new(World.new(source), 1000)
  var player = at_bank(source), wave = List<Size>(), lulls = 0
  for world in account.film[1..] {
    wave += account.positions().filter(dive => account.dives[dive].tick == world.tick - 1)
    if not wave.is_empty() and world.tally().swimming == 0 and not world.is_over() {
      player.state.history().seek(world.tick)
      player.look()
      expect player.sees("The water is empty after {account.animals(wave)} went in")
      (wave, lulls) = ([], lulls + 1)
    }
  }

  lulls
}

test "each lull counts only those who went in since the last" {
  expect checked_lulls(rough_river()) >= 2
}

test "a lull counts each animal once, however often it went in" (seed: u8) {
  set_time_limit(120s)
  expect checked_lulls(dead_end(70, 60, seed)) >= 1
}

test "the verdict is shown after work that was done while the day ran" {
  var player = at_bank(sample_river(), "n[ fg")
  expect player.sees("new branch")
  player.wait(1s)
  expect player.sees("Fizzled: 60 of 100 got across")
}

fn message_line(state: App) -> Text {
  var session = ui.Session.new((80, 1))
  session
    .render((edit provider) => with ui.View = edit provider { message(state, state.history()) })
    .text()
}

// Each of these keys leaves a notice, though w does so only until someone has gone in.
type Mistake = Int where 0 <= it < 4
type Delay = Int where 0 <= it < 450

test "a notice gives way whenever the day has something new to say" (
  mistake: Mistake,
  frames: Delay,
) {
  set_time_limit(120s)
  key = ["p", "e", "x", "w"][mistake]
  var player = at_bank(rough_river())
  if key != "w" { player.state.skip(2 * frames) }
  player.press(" f")
  var watcher = copy player.state, earlier = message_line(watcher)
  player.press(key)
  expect message_line(player.state) != earlier
  while watcher.is_running {
    player.state.play_frame()
    watcher.play_frame()
    if message_line(watcher) != earlier {
      earlier = message_line(watcher)
      expect message_line(player.state) == earlier
    }
  }
}

test "a lull counts animals, and a crush counts sweeps" {
  set_time_limit(120s)
  lull = at_bank(rivers.all[2], seven_ways_out + "]".repeat(22))
  expect lull.tick() == 440
  expect lull.sees("The water is empty after 3,000 went in. Press w for why, or r to try again.")
  expect at_bank(rivers.all[2], "n")
    .sees("A crush: 5,173 sweeps out of jams. Press w for why, or r to try again.")
}

test "a save is due just after work, taking back, and a branch's first verdict" {
  (before, keys, is_due) = each(
    ("", "g", true),
    ("g", "x", true),
    ("]r", "g", true),
    ("", "n", true),
    ("", "]".repeat(50)[..], true),
    ("n[g", " f", true),
    ("", "p", false),
    ("g.", "x", false),
    ("", "]]r.lvwwbb", false),
    ("n", "rn", false),
    ("n[", " f", false),
  )

  var player = at_bank(sample_river(), before)
  player.state.is_save_due = false
  player.press(keys)
  player.wait(1s)
  expect player.state.is_save_due == is_due
}

test "I'm told to press x only when taking back this moment's work would pay" {
  (keys, left, advice) = each(
    ("pl".repeat(10) + "p", 0, "That takes 1 work. Press x on something else to take it back."),
    (
      "pl".repeat(10) + "p]p",
      0,
      "That takes 1 work, and you have 0 left. Rewind to take back earlier work.",
    ),
    (
      "pl".repeat(9) + "]pHHkke",
      0,
      "That takes 2 work, and you have 0 left. Rewind to take back earlier work.",
    ),
    (
      "pl".repeat(8) + "]pHHkke",
      1,
      "That takes 2 work. Press x on something else to take it back.",
    ),
  )

  player = at_bank(rivers.all[0], keys)
  expect player.sees("work left {left}") and message_row(player.screen) == advice
}

// Each tool's key, its cost, and a row of the sample whose left part suits it.
const tools: [(Str, Int, Row); 3] = [("p", 1, 9), ("e", 2, 7), ("g", 3, 16)]
type ToolId = Int where 0 <= it < 3
type Budget = Int where 3 <= it <= 6
type Move = work(ToolId) | later | earlier

fn Player.press_at(edit self, tile: Tile, key: Str) {
  @state.cursor = tile
  @press(key)
}

// The advice is judged by following it: x is pressed on all the work, and the tool is tried again.
test "I'm told to press x just when that helps, and otherwise how much is left" (
  budget: Budget,
  moves: List<Move>,
) {
  set_time_limit(120s)
  var player = at_bank(River { ..sample_river(), budget })
  for column, move in moves.first_items(20) {
    :work(id) = move else {
      player.press(if move is :later { "." } else { "," })
      continue
    }

    (key, cost, row) = tools[id]
    (tile, before) = (Tile { column, row }, player.state.history().now.site.land)
    player.press_at(tile, key)
    if cost <= before.work_left() { continue }

    var follower = Player.starting(player.state, (80, 24))
    for work in before.works { follower.press_at(work.tile, "x") }
    follower.press_at(tile, key)
    has_helped = follower.state.history().now.site.land.at(tile) != before.at(tile)
    expect message_row(player.screen)
      == if has_helped {
        "That takes {cost} work. Press x on something else to take it back."
      } else {
        "That takes {cost} work, and you have {before.work_left()} left. Rewind to take back earlier work."
      }
  }
}
