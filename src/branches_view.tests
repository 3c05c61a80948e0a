import ./playing { Player, after_keys, at_sample_bank, escape, up }
import ./rivers
import ./samples { rough_river }

// Watches the first river fizzle, rewinds it, and carries it with two paths and an eased bank.
fn after_two_tries() -> Player {
  var player = Player.new(rivers.all)
  player.press("\rnrplpkkhhen")
  player
}

test "the branches show why one crossing carried the herd and another stopped after six" {
  var player = after_two_tries()
  expect player.sees("Carried! 2,000 of 2,000") and player.sees("branch 2")
  expect not player.sees("…")
  player.press("b")
  text = player.screen.words().list().join(" ")
  expect text.contains("Branch 1: 0 paths, 0 eased banks, 0 patches Fizzled")
  expect text.contains("took 6. It stopped out of sight")
  expect text.contains("Branch 2, from 1 at 0.0s: 2 paths, 1 eased bank, 0 patches Carried")
  expect text.contains("took 2,000. It carried 2,000 across")
}

test "Enter and w go to the chosen branch, and Escape doesn't" {
  var player = after_two_tries()
  player.press("b" + up)
  (key, position, text) =
    each(("\r", 0, "Fizzled: 6 of"), ("w", 0, "6 went in"), (escape, 1, "Carried!"))

  player.press(key)
  expect player.state.day().position == position and player.sees(text)
}

test "a branch on which nobody has gone in says so" {
  var player = at_sample_bank()
  player.press("b")
  expect player.sees("Nobody has gone in by 0.0s.")
}

test "each branch names the one that it came from, with its own totals" {
  var player = Player.new([rough_river()])
  player.press("\rnr]jgb" + up + "\rr]]gb")
  first = player.state.day().branches[0].latest
  text = player.screen.words().list().join(" ")
  expect text.contains("Branch 2, from 1 at 2.0s") and text.contains("Branch 3, from 1 at 4.0s")
  expect text.contains("0 patches A crush")
  expect text.contains(
    "{first.tally().across} across and {first.crushed} sweeps out of jams by 90.0s"
  )
}

test "a branch counts its crossing in animals, and its crush in sweeps" {
  expect after_keys(rivers.all[2], "Kkkkehelllelenb").reads(
    "2,981 across and 1,092 sweeps out of jams by 90.0s. The largest crossing took 3,000. It got 2,981 across, but the day is a crush."
  )
}
