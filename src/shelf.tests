// Quitting and coming back, with no terminal or file.
import ./land { Tile }
import ./playing {
  Player, at_bank, cells, dearer_win, down, escape, fizzle_then_win, single_spaced, up,
}
import ./rivers
import ./samples { rough_river, sample_river }

// Presses these keys at the first river, and restarts.
fn after_restart(keys: Str) -> Player {
  var player = Player.new(rivers.all)
  player.press("\r" + keys)
  player.restart()
  player
}

fn bests(player: Player) -> List<Text> {
  lines = player.screen.lines().filter(line => line.contains("head  Carried"))
  lines.map(line => single_spaced(line.split_text("│").list()[1]))
}

test "every branch comes back, with its origin, its work and its verdict" {
  set_time_limit(120s)
  var player = after_restart("{fizzle_then_win}{dearer_win}")
  expect bests(player) == ["The First Six 2,000 head Carried with 4 work"]
  player.press("\r")
  expect player.sees("59.5s") and player.sees("branch 3") and player.sees("work left 4")
  expect player.sees("Carried! 2,000 of 2,000 are across.")
  expect player.state.cursor == Tile { column: 17, row: 8 }
  player.press("b")
  expect player.reads("Branch 1: 0 paths, 0 eased banks, 0 patches Fizzled")
  expect player.reads(" 6 across and")
  expect player.reads("Branch 2, from 1 at 0.0s: 2 paths, 1 eased bank, 0 patches Carried")
  expect player.reads("Branch 3, from 2 at 0.0s: 2 paths, 2 eased banks, 0 patches Carried")
  expect player.reads("by 76.2s.") and player.reads("by 59.5s.")
}

test "a branch comes back whole when the one that it came from has been forgotten" {
  set_time_limit(120s)
  (ups, first, best) = each(
    (1, "Branch 1: 0 paths, 0 eased banks, 0 patches Fizzled", "Carried with 6 work"),
    (2, "Branch 1: 2 paths, 1 eased bank, 0 patches Carried", "Carried with 4 work"),
  )

  var player = after_restart("{fizzle_then_win}{dearer_win}b{up.repeat(ups)}dy")
  expect player.sees(best)
  player.press("\r")
  expect player.sees("59.5s") and player.sees("branch 2")
  player.press("b")
  expect player.reads(first) and not player.sees("Branch 3")
  expect player.reads("Branch 2, from 1 at 0.0s: 2 paths, 2 eased banks, 0 patches Carried")
}

test "work can still be taken back just at the moment when it was done" {
  var player = after_restart("]]]p")
  player.press("\r")
  expect player.sees("6.0s") and player.sees("work left 9")
  player.press("x")
  expect player.sees("work left 10") and player.state.history().branches.size == 1
  player.press("p]")
  player.restart()
  player.press("\rx")
  expect player.sees("That work was done at 6.0s. Rewind to then to take it back.")
  player.press("[x")
  player.restart()
  player.press("\rb")
  expect player.reads("Branch 1: 1 path,")
    and player.reads("0 across and 0 sweeps out of jams by 8.0s")
  expect player.reads("Branch 2, from 1 at 6.0s: 0 paths, 0 eased banks, 0 patches")
  expect player.reads("Nobody has gone in by 6.0s.")
}

test "a rewound branch comes back at that moment, and run no further than it was" {
  set_time_limit(120s)
  var player = after_restart("]]]plp]]kkhhenr]]]]Lhe]]]]][")
  player.press("\r")
  expect player.sees("16.0s") and player.sees("branch 2") and player.sees("work left 6")
  expect player.sees("1714 wait  45 hesitate  67 swim  0 swept  174/1800 across")
  expect player.state.cursor == Tile { column: 22, row: 8 }
  player.press("b")
  expect player.reads("2,000 across and 0 sweeps out of jams by 78.1s")
  expect player.reads("Branch 2, from 1 at 8.0s")
  expect player.reads("232 across and 0 sweeps out of jams by 18.0s")
  player.press("bn")
  expect player.sees("Carried! 1,989 of 2,000 are across.")
}

test "each river comes back, and stays on the shelf until it's played" {
  set_time_limit(120s)
  var player = after_restart("m{down}\rjjHlgLLlgnm{down}\rnwc")
  expect player.state.river == 2 and bests(player) == ["Strangers 2,200 head Carried with 6 work"]
  player.press("\r")
  expect player.sees("6.5s") and player.sees("River: 45 swimming, current 3.")
  expect player.state.cursor == Tile { column: 20, row: 3 }
  player.press("w")
  expect player.sees("Crossing 1 of 1: 3,000 went in, from 2.8s to 89.9s")
  expect player.sees("Jams: 5,173 sweeps from 6.5s to 90.6s, 3,010 at one tile.")
  expect player.state.days[1] is :shelved(_)
  player.restart()
  player.press(up + "\r")
  expect player.sees("Carried! 2,176 of 2,200 are across.")
}

test "the game comes back at the menu, paused, at normal speed, with sight off and no notice" {
  var player = at_bank(sample_river(), "]gvf p")
  player.restart()
  expect player.sees("Who Crosses First") and player.sees("2.0s paused 1×")
  expect not player.state.shows_sight and player.state.notice is none
}

const strokes: List<Text> = [
  "]",
  "]]]",
  "[",
  ",",
  "r",
  "n",
  "g",
  "kp",
  "kkke",
  "x",
  "gx",
  "l",
  "j",
  "w",
  "wc",
  "w\r",
  "b",
  "b{up}\r",
  "b{up}w",
  "bdyb",
  "b{up}dyb",
  "b{up}{up}dy",
  "m{down}\r",
  "m{up}\r",
]

type Stroke = Int where 0 <= it < 24
type Strokes = List<Stroke> where it.size <= 10

// Both games go to the menu, and one of them is restarted there.
fn check_restart(edit stayed: Player, edit restarted: Player) {
  while stayed.state.screen is not :choosing_river {
    key = if stayed.state.screen is :bank { "m" } else { escape }
    stayed.press(key)
    restarted.press(key)
  }

  restarted.restart()
  expect restarted.header() == stayed.header()
}

test "after a restart, every key does what it would have done" (
  first: Strokes,
  second: Strokes,
  third: Strokes,
) {
  set_time_limit(120s)
  var stayed = Player.new([rough_river(), sample_river()])
  var restarted = Player.new([rough_river(), sample_river()])
  for sitting in [first, second, third] {
    for keys in ["\r"] + sitting.map(stroke => strokes[stroke][..]) {
      stayed.press(keys)
      restarted.press(keys)
      expect cells(restarted.frame) == cells(stayed.frame)
    }

    check_restart(edit stayed, edit restarted)
  }
}
