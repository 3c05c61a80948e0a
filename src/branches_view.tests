import ./land { Tile }
import ./playing {
  Player, at_bank, cells, dearer_win, down, escape, fizzle_then_win, four_ways_out, second_row, up,
  winning_work,
}
import ./rivers
import ./samples { rough_river, sample_river }

test "the branches show why one crossing carried the herd and another stopped after six" {
  var player = at_bank(rivers.all[0], fizzle_then_win)
  expect player.sees("Carried! 2,000 of 2,000") and player.sees("branch 2")
  expect not player.sees("…")
  player.press("b")
  expect player.reads("Branch 1: 0 paths, 0 eased banks, 0 patches Fizzled")
  expect player.reads("took 6. It stopped out of sight")
  expect player.reads("Branch 2, from 1 at 0.0s: 2 paths, 1 eased bank, 0 patches Carried")
  expect player.reads("took 2,000. It carried 2,000 across")
}

test "Enter and w go to the chosen branch, and Escape doesn't" {
  var player = at_bank(rivers.all[0], fizzle_then_win)
  player.press("b" + up)
  (key, position, text) =
    each(("\r", 0, "Fizzled: 6 of"), ("w", 0, "6 went in"), (escape, 1, "Carried!"))

  player.press(key)
  expect player.state.history().position == position and player.sees(text)
}

test "a branch on which nobody has gone in says so" {
  var player = at_bank(sample_river(), "b")
  expect player.sees("Nobody has gone in by 0.0s.")
}

test "each branch names the one that it came from, with its own totals" {
  var player = at_bank(rough_river(), "nr]jgb" + up + "\rr]]gb")
  first = player.state.history().branches[0].latest
  expect player.reads("Branch 2, from 1 at 2.0s") and player.reads("Branch 3, from 1 at 4.0s")
  expect player.reads("0 patches A crush")
  expect player.reads(
    "{first.tally().across} across and {first.crushed} sweeps out of jams by 90.0s"
  )
}

test "a branch's timeline marks where it left its parent, and the first has no mark" {
  var player = at_bank(rivers.all[0], "n" + "[".repeat(20) + "pn")

  // The default theme would reverse all of the selected card, so this takes the game's own.
  player.session = ui.Session.new((80, 24), palette.theme)
  player.press("b")
  lines = player.screen.lines()
  first = lines.find_where(line => line.starts_with("Branch 1:")) else panic("it has a card")
  second = lines.find_where(line => line.starts_with("Branch 2, from 1 at 50.0s"))
    else panic("it has a card")

  expect player.timeline_marks(first + 1) == [] and player.timeline_marks(second + 1) == [43]
}

test "a branch counts its crossing in animals, and its crush in sweeps" {
  expect at_bank(rivers.all[2], "{four_ways_out}nb").reads(
    "2,981 across and 1,092 sweeps out of jams by 90.0s. The largest crossing took 3,000. It got 2,981 across, but the day is a crush."
  )
}

const hint = "Rewind and change the bank to start another."

// The selected branch's title. The mark on each timeline is highlighted too.
fn selection(player: Player) -> Text {
  ui.highlighted_text(player.frame).lines().filter(line => line.starts_with("Branch")).join("\n")
}

// The player is among so many branches, on the last. Each ends a tick later than the one before.
fn among_branches(count: Size) -> Player {
  at_bank(sample_river(), "." + ",gx..".repeat(count - 1) + "b")
}

fn ends(player: Player) -> List<Size> {
  player.state.history().branches.map(branch => branch.end())
}

test "d asks, and any key but y just withdraws the question" {
  set_time_limit(120s)
  var player = at_bank(rivers.all[0], "{fizzle_then_win}{dearer_win}b")
  (shown, saved) = (cells(player.frame), player.state.saved())
  expect second_row(player.screen) == hint and player.sees("w replay  d forget  esc back")
  expect selection(player).starts_with("Branch 3,")
  (ctrl_y, pasted_y) = ("\x19", "\x1b[200~y\x1b[201~")
  for key in ["n", escape, "\r", up, "d", "b", "w", "\t", "Y", ctrl_y, pasted_y] {
    player.press("d")
    expect second_row(player.screen)
      == "Forget branch 3? Press y to forget it, or any other key to keep it."
    for pressed in [key, "y"] {
      player.press(pressed)
      expect cells(player.frame) == shown and player.state.saved() == saved
    }
  }

  player.press("d")
  player.restart()
  player.press("\r")
  expect player.sees("branch 3") and player.sees("59.5s")
}

test "q and Ctrl-C leave from the question, and keep the branch" {
  var player = among_branches(2)
  player.press("d" + each("q", "\x03") + "y")
  expect player.session.has_quit() and ends(player) == [1, 2]
}

test "any key withdraws the question while the terminal is too small to show it" {
  var player = among_branches(2)
  player.press("d")
  player.session.resize((79, 24))
  player.press(each("n", "y"))
  player.session.resize((80, 24))
  player.press("y")
  expect second_row(player.screen) == hint and ends(player) == [1, 2]
}

test "forgetting my own branch leaves me at the end of the selected one" {
  set_time_limit(120s)
  var player = at_bank(rivers.all[0], "{fizzle_then_win}{dearer_win}bdy")
  expect ends(player).size == 2 and selection(player).starts_with("Branch 2,")
  expect second_row(player.screen) == hint
  player.press("b")
  expect player.sees("76.2s") and player.sees("branch 2") and player.sees("work left 6")
  expect player.sees("Carried! 2,000 of 2,000 are across.")
  expect player.state.cursor == Tile { column: 17, row: 8 }
}

test "forgetting another branch renumbers the later ones, and keeps my moment" {
  set_time_limit(120s)
  var player = at_bank(rivers.all[0], "nrpnb{up}\rr{winning_work}n{dearer_win}r]]]]]b{up}{up}")
  expect player.sees("1,391 across")
  player.press("dy")
  expect ends(player).size == 3 and not player.sees("1,391")
  expect selection(player).starts_with("Branch 2, from 1 at 0.0s: 2 paths, 1 eased bank, 0 patches")
  expect player.reads("by 76.2s. The largest crossing took 2,000. It carried 2,000 across.")
  expect player.sees("Branch 3, from 2 at 0.0s")
  player.press("b")
  expect player.sees("10.0s") and player.sees("branch 3") and player.sees("work left 4")
  expect player.sees("1789 wait  77 hesitate  97 swim  0 swept  37/1800 across")
}

test "forgetting the only win takes it out of the menu, and frees its number" {
  set_time_limit(120s)
  var player = at_bank(rivers.all[0], fizzle_then_win)
  player.press("bdyb")
  expect player.sees("90.0s") and player.sees("work left 10")
  expect player.sees("Fizzled: 6 of 2,000 got across.")
  expect not player.header().contains("branch")
  player.press("m")
  expect not player.sees("Carried with")

  // The cursor is still on the steep bank, which takes no path.
  player.press("\rrp")
  expect player.sees("A path can only be opened through brush.") and ends(player).size == 1
  player.press(each("e", "jjp"))
  expect player.sees("branch 2")
}

test "the only branch can't be forgotten, and the next key acts as usual" {
  var player = at_bank(rivers.all[0], "pbd")
  expect second_row(player.screen) == "The only branch can't be forgotten."
  player.press("y")
  expect second_row(player.screen) == hint and player.sees("Branch 1: 1 path,")
  player.press("db")
  expect player.sees("work left 9") and not player.sees("forgotten")
}

test "a list that has scrolled keeps the selected branch in sight as it shrinks" {
  var player = among_branches(16)
  for left in reverse 1..16 {
    player.press("dy")
    expect selection(player).starts_with("Branch {left}")
    expect player.screen.count("Branch ") >= min(left, 5)
  }
}

type Press = d | y | d_then_y | n | up | down

test "only d and then y forgets a branch, and never the last that's left" (presses: List<Press>) {
  var player = among_branches(4), left: List<Size> = [1, 2, 3, 4], selected = 3, is_asked = false
  for press in presses.first_items(30) {
    keys: List<Str> = match press {
      :d_then_y => ["d", "y"]
      :up => [up]
      :down => [down]
      else => [press.name]
    }

    for key in keys {
      player.press(key)
      if is_asked and key == "y" { left.remove(selected) }
      if not is_asked and key == up { selected -= 1 }
      if not is_asked and key == down { selected += 1 }
      selected = selected.clamp(0, left.size - 1)
      is_asked = not is_asked and key == "d" and left.size > 1
      expect ends(player) == left and selection(player).starts_with("Branch {selected + 1}")
      expect player.sees("Forget branch {selected + 1}?") == is_asked
    }
  }
}
