import ./land
import ./playing { Player, at_bank, down, escape, winning_work }
import ./rivers
import ./samples { sample_river }

test "the menu lists the rivers, and Enter goes to the chosen one" {
  var player = Player.new(rivers.all)
  expect rivers.all.all(source => player.sees(source.name))
  player.press(down + "\r")
  expect player.sees("Strangers") and player.sees("2200 wait") and not player.sees("The Chute")
}

test "README.md's first game runs as shown" {
  set_time_limit(120s)
  var player = Player.new(rivers.all)
  player.press("\r ")
  player.wait(11s)
  expect player.sees("The water is empty after 6 went in.")
  player.press("w")
  expect player.sees("It stopped out of sight")
  player.press(escape)
  player.press("r" + "plp" + "kkhhe" + " f")
  player.wait(20s)
  expect player.sees("Carried! 2,000 of 2,000 are across.")
  player.press("b")
  expect player.sees("Branch 1: 0 paths") and player.sees("Branch 2, from 1 at 0.0s: 2 paths")
  player.press("q")
  expect player.session.has_quit()
}

test "each river keeps its day, and the menu says which were carried" {
  var player = Player.new(rivers.all)
  player.press(down + "\r")
  for column in [15, 26] {
    player.state.history().shape(:lay_grazing, land.Tile { column, row: 12 })
  }

  player.press("nm")
  expect player.screen.lines().any(line => line.contains("2,200 head  Carried with 6 work"))
  player.press(down + "\r")
  expect player.tick() == 0
}

test "the menu's best is the least that a carried branch spent, less what it took back" {
  set_time_limit(120s)
  var player = at_bank(rivers.all[0], "nm")
  expect not player.sees("Carried")
  player.press("\rr{winning_work}henm")
  expect player.sees("Carried with 6 work")

  // A cheaper branch counts once it has its verdict, and a dearer one after it changes nothing.
  player.press("\rrxm")
  expect player.sees("Carried with 6 work")
  player.press("\rnm")
  expect player.sees("Carried with 4 work")
  player.press("\rrenm")
  expect player.sees("Carried with 4 work")
}

test "a small terminal is asked to grow, and a large one gets a larger map" {
  var player = at_bank(sample_river())
  player.session.resize(each((79, 24), (80, 23)))
  player.look()
  expect player.sees("80 by 24")
  player.session.resize((160, 42))
  player.look()
  expect player.sees("////////")
}

test "q quits from the menu or the bank" {
  var player = at_bank(sample_river(), each("", "m"))
  player.press("q")
  expect player.session.has_quit()
}

test "the help fits the screen, and closes" {
  var player = at_bank(sample_river(), "?")
  expect player.sees("Open a path") and player.sees("esc back") and not player.sees("…")
  expect player.sees("c        In the replay, go to") and player.sees("Choose another river.")
  expect player.sees("d        Among the branches, forget")
  expect player.sees("The game saves by itself, so quit when you like.")
  player.press(escape)
  expect player.state.screen == :bank
}

test "no run of keys loses an animal, overspends or breaks a screen" (choices: List<u8>) {
  var player = at_bank(sample_river(), "]]]")
  for choice in choices.first_items(40) {
    events = player.session.active_events().filter(event => event is not :key(:char('q'), _))
    player.session.send_event(events[choice % events.size])
    player.wait(50ms)
    now = player.state.history().now
    expect now.herd.size == 100 and now.site.land.work_left() >= 0
    expect now.herd.all(
      member => member.activity is not :waiting or now.site.land.at(member.tile()).is_walkable
    )
  }
}
