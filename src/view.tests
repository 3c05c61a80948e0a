import ./land
import ./playing { Player, at_sample_bank, down, escape }
import ./rivers

test "the menu lists the rivers, and Enter goes to the chosen one" {
  var player = Player.new(rivers.all)
  expect rivers.all.all(source => player.sees(source.name))
  player.press(down + "\r")
  expect player.sees("Strangers") and player.sees("2200 wait") and not player.sees("The Chute")
}

test "each river keeps its day, and the menu says which were carried" {
  var player = Player.new(rivers.all)
  player.press(down + "\r")
  for column in [15, 26] {
    player.state.day().shape(:lay_grazing, land.Tile { column, row: 12 })
  }

  player.press("nm")
  expect player.screen.lines().any(line => line.contains("2,200 head  Carried"))
  player.press(down + "\r")
  expect player.tick() == 0
}

test "a small terminal is asked to grow, and a large one gets a larger map" {
  var player = at_sample_bank()
  player.session.resize(each((79, 24), (80, 23)))
  player.look()
  expect player.sees("80 by 24")
  player.session.resize((160, 42))
  player.look()
  expect player.sees("////////")
}

test "q quits from the menu or the bank" {
  var player = at_sample_bank()
  player.press(each("", "m"))
  player.press("q")
  expect player.session.has_quit()
}

test "the help fits the screen, and closes" {
  var player = at_sample_bank()
  player.press("?")
  expect player.sees("Open a path") and player.sees("esc back") and not player.sees("…")
  player.press(escape)
  expect player.state.screen == :bank
}
