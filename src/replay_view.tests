import ./playing { Player, at_sample_bank, down, escape, left, right }
import ./rivers

fn place(player: Player) -> Replay {
  :replay(shown) = player.state.screen else panic("the replay isn't open")
  shown
}

// The names in the list at the foot of the screen.
fn listed(player: Player) -> List<Text> {
  player.screen.lines()[17..23]
    .flat_map(line => line.words().map(word => copy word))
    .filter(word => word.starts_with("#"))
}

// The names of the swimmers that the selected animal could see, from the bank's own record.
fn in_sight(player: Player) -> List<Text> {
  moment = place(player).link().entry
  day = player.state.day().branch().world_at(moment.tick)
  var names = List<Text>()
  for id, other in day.herd {
    if other.activity is :swimming(_)
        and day.site.land.can_see(day.herd[moment.id].tile(), other.tile()) {
      names.push("#{id + 1}")
    }
  }

  names
}

test "there's nothing to replay until someone has gone in" {
  var player = at_sample_bank()
  player.press("w")
  expect player.sees("Nobody has gone in yet")
}

test "the replay says why the first river stopped after six" {
  var player = Player.new(rivers.all)
  player.press("\rnw")
  expect player.sees("Crossing 1 of 1: 6 went in") and player.sees("It stopped out of sight")
  expect player.sees("It led the way") and player.sees("It saw nobody crossing.")
}

test "the screen lists exactly the animals that each one saw" {
  var player = at_sample_bank()
  player.press("nw")
  expect place(player).rows.size >= 50
  for row in 0..place(player).rows.size {
    expect place(player).row == row and listed(player) == in_sight(player)
    player.press(down)
  }
}

test "a list that's too long for the screen scrolls to show every name" {
  var player = Player.new([rivers.all[2]])
  player.press("\r]]]]w\x1b[F\t")
  wanted = in_sight(player)
  expect listed(player).size < wanted.size
  var shown = Set<Text>()
  for _ in 0..wanted.size / 13 + 1 {
    shown.extend(listed(player))
    player.press(down)
  }

  expect shown == Set.of(wanted)
}

test "the arrows follow encouragement, and Enter goes to an animal that was seen" {
  var player = at_sample_bank()
  player.press("nw")
  while place(player).link().entry.needed() < 2 { player.press(down) }
  follower = place(player).link()
  player.press(left)
  expect place(player).rows[place(player).row].link == follower.tipped_by
  tipper = place(player).link()
  player.press(right)
  expect place(player).rows[place(player).row].link == tipper.followers[0]

  player.press("\x1b[H")
  while place(player).link() != follower { player.press(down) }
  player.press("\t" + right + "\r")
  expect place(player).link().entry.id == follower.entry.saw[1]
  expect player.session.focused_name() == "tree"
}

test "Enter goes to that moment on the bank, and Escape leaves the time alone" {
  var player = at_sample_bank()
  player.press("nw")
  player.press(escape)
  expect player.state.screen is :bank and player.tick() == 900
  player.press("w" + down)
  moment = place(player).link().entry
  player.press("\r")
  expect player.tick() == moment.tick and player.state.cursor == moment.spot.tile()
}
