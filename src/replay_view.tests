import extra/tui { Frame }
import ./land { Tile }
import ./onlooker { Account }
import ./playing {
  Player, at_bank, cells, down, escape, four_ways_out, left, right, second_row, seven_ways_out,
  single_spaced,
}
import ./river { Band, River }
import ./rivers
import ./samples { dead_end, rough_river, sample_river, two_fords, with_no_way_out }
import ./world { World }

fn place(player: Player) -> Replay {
  :replay(shown) = player.state.screen else panic("the replay isn't open")
  shown
}

// The row of the screen where the tree starts. A line about jams moves it down.
fn tree_top(player: Player) -> Size {
  if player.sees("Jams: ") { 4 } else { 3 }
}

// The names in the list at the foot of the screen.
fn listed(player: Player) -> List<Text> {
  player.screen.lines()[tree_top(player) + 14..23]
    .flat_map(line => line.words().map(word => copy word))
    .filter(word => word.starts_with("#"))
}

// The names of the swimmers that the selected animal could see, from the bank's own record.
fn in_sight(player: Player) -> List<Text> {
  moment = place(player).link().entry
  world = player.state.history().branch().world_at(moment.tick)
  var names = List<Text>()
  for id, other in world.herd {
    if other.activity is :swimming(_)
        and world.site.land.can_see(world.herd[moment.id].tile(), other.tile()) {
      names.push("#{id + 1}")
    }
  }

  names
}

test "there's nothing to replay until someone has gone in" {
  var player = at_bank(sample_river(), "w")
  expect player.sees("Nobody has gone in yet")
}

test "the replay says why the first river stopped after six" {
  var player = at_bank(rivers.all[0], "nw")
  expect player.sees("Crossing 1 of 1: 6 went in") and player.sees("It stopped out of sight")
  expect player.sees("It led the way") and player.sees("It saw nobody crossing.")
}

test "the screen lists exactly the animals that each one saw" {
  var player = at_bank(sample_river(), "nw")
  expect place(player).rows.size >= 50
  for row in 0..place(player).rows.size {
    expect place(player).row == row and listed(player) == in_sight(player)
    player.press(down)
  }
}

test "a list that's too long for the screen scrolls to show every name" {
  var player = at_bank(rivers.all[2], "]]]]w\x1b[F\t")
  wanted = in_sight(player)
  expect listed(player).size < wanted.size and player.sees("Jams: ")
  var shown = Set<Text>()
  for _ in 0..wanted.size / 13 + 1 {
    shown.extend(listed(player))
    player.press(down)
  }

  expect shown == Set.of(wanted)
}

test "the arrows follow encouragement, and Enter goes to an animal that was seen" {
  var player = at_bank(sample_river(), "nw")
  while place(player).link().entry.needed() < 2 { player.press(down) }
  follower = place(player).link()
  player.press(left)
  expect place(player).rows[place(player).row].link == follower.tipped_by
  tipper = place(player).link()
  player.press(right)
  expect place(player).rows[place(player).row].link == tipper.followers[0]

  player.press("\x1b[H")
  while place(player).link() != follower { player.press(down) }
  player.press("\t" + right + "\r")
  expect place(player).link().entry.id == follower.entry.saw[1]
  expect player.session.focused_name() == "tree"
}

test "Enter goes to that moment on the bank, and Escape leaves the time alone" {
  var player = at_bank(sample_river(), "nw")
  player.press(escape)
  expect player.state.screen is :bank and player.tick() == 900
  player.press("w" + down)
  moment = place(player).link().entry
  player.press("\r")
  expect player.tick() == moment.tick and player.state.cursor == moment.spot.tile()
}

fn name_in(account: Account, dive: Size) -> Text { "#{account.dives[dive].id + 1}" }

fn seconds(tick: Size) -> Text { "{(F64(tick) / 10.0).to_fixed(1)}s" }

fn time_of(account: Account, dive: Size) -> Text { seconds(account.dives[dive].tick) }

// The two lines below the tree, as the onlooker would put them.
fn sentences(account: Account, position: Size) -> List<Text> {
  dive = account.dives[position]
  Animal { threshold, hunger, .. } = dive.member
  kind = if threshold < 10 { "bold" } else if threshold < 35 { "steady" } else { "timid" }
  sum = "threshold {threshold} + current {dive.current} - hunger {hunger}"
  cause =
    dive.tipper.map(tipper => "{name_in(account, tipper)} tipped it over") else "It led the way"
  followers = account.animals(account.followers(position))
  effect = if followers > 0 { ", and it tipped {followers} more" } else { "" }
  seen = if dive.seen.is_empty() { "nobody crossing." } else { "{dive.seen.size} crossing:" }
  [
    "{name_in(account, position)} is {kind}, and needed to see {dive.needed}: {sum}.",
    "{cause}{effect}. It saw {seen}",
  ]
}

// The words of a dive's line in the tree.
fn tree_line(account: Account, dive: Size) -> Text {
  reach = account.reach(dive)
  mark = if account.dives[dive].tipper is none { "◆" } else if reach == 0 { "○" } else { "●" }
  following = if reach == 0 { "" } else { " +{reach}" }
  "{mark} {name_in(account, dive)}{following} {time_of(account, dive)}"
}

// The bank around a dive, drawn from the onlooker's film of the tick at which it was decided.
fn filmed_scene(account: Account, position: Size, zoom: Zoom) -> Frame {
  dive = account.dives[position]
  (world, tile) = (account.film[dive.tick], dive.member.tile())
  seen = dive.seen.map(other => account.dives[other].id)
  tipper = dive.tipper.map(other => account.dives[other].id)
  first_column = (tile.column - 10).clamp(0, 19)
  expect seen.all(id => 0 <= world.herd[id].tile().column - first_column < 21)
  expect tile.row < 12

  var frame = Frame.new((42 * zoom, 12 * zoom))
  viewport = Viewport { zoom, left: first_column * 2 * zoom }
  var picture = Picture.new(world, viewport, (id, _) => {
    if id == dive.id { return Ink { color: palette.accent, rank: 3 } }
    if tipper == id { return Ink { color: palette.tipper, rank: 2 } }
    if seen.has(id) { return Ink { color: palette.swimming, rank: 1 } }
    Ink { color: palette.bystander }
  })

  picture.light(:true_color, other => world.site.land.can_see(tile, other))
  picture.draw(edit frame)
  picture.draw_cursor(edit frame, tile)
  frame
}

// The names in these rows of the screen, with their colors.
fn colored_names(player: Player, from: Size, to: Size) -> List<(Text, Color)> {
  player.frame.runs()[from..to].flat_map(row => row.flat_map(run => {
    run.text.words().filter(word => word.starts_with("#")).map(name => (copy name, run.style.color))
  }))
}

// The tree shows how bold each animal is, and the list below picks out the tipper.
fn expect_true_colors(player: Player, account: Account, position: Size, zoom: Zoom) {
  (dive, below) = (account.dives[position], tree_top(player) + 12 * zoom)
  color = palette.of_temperament(animal.temperament(dive.member.threshold))
  expect colored_names(player, tree_top(player), below).has((name_in(account, position), color))

  tipper = dive.tipper.map(other => name_in(account, other))
  for (name, shown) in colored_names(player, below + 2, player.frame.rows) {
    expect (shown == palette.tipper) == (tipper == name)
  }
}

fn expect_true_screen(player: Player, account: Account, dive: Size, zoom: Zoom) {
  (lines, top) = (player.screen.lines(), tree_top(player))
  below = top + 12 * zoom
  expect lines[below..below + 2].map(line => copy line.trim()) == sentences(account, dive)
  expect lines[top..below].any(line => single_spaced(line).contains(tree_line(account, dive)))

  names = lines[below + 2..].flat_map(line => line.words().filter(word => word.starts_with("#")))
  seen = account.dives[dive].seen.sorted_by(other => account.dives[other].id)

  // The rest of a longer list has to be scrolled to, which another test does.
  room = (6 * zoom + 3 - top) * (80 * zoom / 6)
  expect names.map(name => copy name)
    == seen.first_items(room).map(other => name_in(account, other))

  expect_true_colors(player, account, dive, zoom)
  shown = cells(player.frame)[top..below]
  for row, filmed in cells(filmed_scene(account, dive, zoom)) {
    expect shown[row][..42 * zoom] == filmed
  }
}

test "every screen of the replay tells what an onlooker saw" {
  set_time_limit(120s)
  (seed, zoom): (Int, Zoom) = each((1, 1), (3, 2))
  account = Account.new(World.new(rough_river(seed)), 2000)
  crossings = account.crossings()
  var player = at_bank(rough_river(seed), "nw", (80 * zoom, 6 + 18 * zoom))
  first =
    crossings.find_min_by(members => -account.sweeps(members).size) else panic("someone went in")
  expect crossings.size >= 3 and account.is_past_crush_limit()
  for turn in 0..crossings.size {
    position = (first + turn) % crossings.size
    members = crossings[position]
    span = "{time_of(account, members[0])} to {time_of(account, members[members.size - 1])}"
    expect player.sees(
      "Crossing {position + 1} of {crossings.size}: {account.animals(members)} went in, from {span}"
    )

    reason = words.ending(place(player).story.crossings[position].ending)
    expect single_spaced(player.screen.lines()[1..3].join(" ")) == reason
    rows = place(player).rows.map(row => row.link)
    expect rows.sorted() == members
    for dive in rows {
      expect_true_screen(player, account, dive, zoom)
      player.press(down)
    }

    player.press("]")
  }

  player.press("[")
  expect place(player).position == (first + crossings.size - 1) % crossings.size
}

test "the replay is as true of the steady and the timid as of the bold" {
  set_time_limit(120s)
  home = Tile { column: 25, row: 8 }
  source = River {
    ..sample_river(),
    plan: sample_river().plan.replace("==//==", "//////"),
    bands: [Band { size: 150, boldest: 0, most_timid: 40, home }],
  }

  account = Account.new(World.new(source), 2000)
  var player = at_bank(source, "nw")
  dives = place(player).rows.map(row => row.link)
  expect dives.any(dive => account.dives[dive].member.threshold >= 35)
  for dive in dives {
    expect_true_screen(player, account, dive, 1)
    player.press(down)
  }
}

test "the replay says why a crossing carried the herd, though a few stayed behind" {
  var player = at_bank(rivers.all[1], "jjhhhhgLLlgn")
  expect player.sees("Carried!") and player.state.history().now.tally().waiting > 0
  player.press("w")
  expect second_row(player.screen).starts_with("It carried") and player.sees("hardest to persuade")
}

test "a crossing that was all swept away didn't carry anyone" {
  source = River {
    ..sample_river(),
    plan: with_no_way_out(sample_river().plan),
    bands: [Band { size: 10, boldest: 0, most_timid: 0, home: Tile { column: 25, row: 8 } }],
  }

  var player = at_bank(source, "n")
  expect player.sees("Fizzled: 0 of 10")
  player.press("w")
  expect player.sees("10 went in") and not second_row(player.screen).contains("carried")
}

test "w explains the few who have just stopped, and not a larger crossing" {
  var player = at_bank(rivers.all[2], "Kkkkehehehehe" + "Llele" + "]".repeat(32))
  expect player.sees("The water is empty after 1 went in. Press w for why")
  player.press("w")
  expect player.sees(": 1 went in, from")
}

test "in a lull, w among the branches still opens the largest crossing" {
  var player = at_bank(rivers.all[0], "kHg" + "]".repeat(11))
  expect player.sees("The water is empty after 1 went in.")
  player.press("w")
  expect player.sees("Crossing 2 of 2: 1 went in, from 18.1s to 18.1s")
  player.press("wbw")
  expect player.sees("Crossing 1 of 2: 3 went in, from 5.3s to 7.0s")
}

test "in every lull, w opens the largest of the crossings that have just stopped" (
  seed: u8,
  is_rewound: Bool,
) {
  set_time_limit(120s)
  account = Account.new(World.new(rough_river(seed)), 1000)
  crossings = account.crossings()
  var player = at_bank(rough_river(seed), if is_rewound { "n" } else { "" }), last_empty = 0
  for world in account.film {
    if world.tally().swimming > 0 or world.is_over() { continue }
    stopped = crossings.filter(members => last_empty <= account.dives[members[0]].tick < world.tick)
    last_empty = world.tick
    largest = stopped.min_by(members => -account.animals(members)) else continue
    player.state.history().seek(world.tick)
    player.press("w")
    expect place(player).crossing().members == largest
    player.press("w")
  }
}

test "the replay says when the jams were, and c goes to where they were worst" {
  set_time_limit(120s)
  (river, keys, jams, tick, column, swimmers) = each(
    (2, "nw", "5,173 sweeps from 6.5s to 90.6s, 3,010", 65, 20, "River: 45 swimming, current 3."),
    (
      2,
      "{four_ways_out}nw",
      "1,092 sweeps from 7.3s to 52.3s, 358",
      73,
      19,
      "River: 24 swimming, current 3.",
    ),
    (3, "nw", "7 sweeps from 20.7s to 26.5s, 6", 212, 6, "River: "),
  )

  var player = at_bank(rivers.all[river], keys)
  expect player.sees("Jams: {jams} at one tile. Press c to go there.")
  player.press("c")
  expect player.tick() == tick and player.state.cursor == Tile { column, row: 3 }
  expect player.sees("paused") and player.sees(swimmers)
}

test "c stops just before the sweep, with the jam still on the map" {
  var player = at_bank(rivers.all[2], "nwc")
  expect player.sees("6.5s paused") and player.sees("crush 0/150")
  player.press(".")
  expect player.sees("crush 5/150")
}

test "a crossing that got the herd over in a crush doesn't read as a win" {
  var player = at_bank(rivers.all[2], "{four_ways_out}nw")
  expect second_row(player.screen) == "It got 2,981 across, but the day is a crush."
  player.press("wb")
  expect player.reads(". It got 2,981 across, but the day is a crush. ↑↓ choose")
}

test "a win tells of its jams too, and c does nothing for a crossing that had none" {
  var player = at_bank(rivers.all[2], "{seven_ways_out}nw")
  expect player.sees("It carried 2,938 across. The hardest to persuade was")
  expect player.sees("Jams: 42 sweeps from 21.0s to 42.0s, 42 at one tile. Press c to go there.")
  player.press("]")
  expect player.sees("Crossing 2 of 3: 5 went in, from 46.8s to 50.6s") and not player.sees("Jams")
  before = copy player.screen
  player.press("c")
  expect player.screen == before
}

// The replay is open at the crossing that had these sweeps. It tells of them, and c goes to them.
fn expect_true_jams(take visitor: Player, sweeps: [(Size, Tile)]) {
  ticks = sweeps.map(((tick, _)) => tick).sorted()
  at_tile = sweeps.group_by(((_, tile)) => tile)
  ranked = sweeps.sorted_by(((tick, tile)) => (-at_tile[tile].size, tick, tile.column, tile.row))
  before = copy visitor.screen
  visitor.press("c")
  [(tick, tile), ..] = ranked else {
    expect not before.contains("Jams") and visitor.screen == before
    return
  }

  count = if sweeps.size == 1 { "1 sweep" } else { "{sweeps.size.with_commas()} sweeps" }
  span = "{seconds(ticks[0])} to {seconds(ticks[ticks.size - 1])}"
  expect before.contains(
    "Jams: {count} from {span}, {at_tile[tile].size} at one tile. Press c to go there."
  )

  expect visitor.sees("{seconds(tick)} paused") and visitor.state.cursor == tile
}

// Runs a day to this tick, and compares all that's said of its jams with what an onlooker saw.
fn checked_jams(source: River, tick: Size) -> Account {
  account = Account.new(World.new(source), tick)
  crossings = account.crossings()
  var player = at_bank(source)
  player.state.skip(tick)
  player.press("w")
  if player.state.history().now.outcome() == :crush {
    expect place(player).position == crossings.find_min_by(members => -account.sweeps(members).size)
  }

  for _ in crossings {
    members = crossings[place(player).position]
    expect_true_jams(player, account.sweeps(members))
    across = members.count(dive => account.got_across(account.dives[dive]))
    has_herd_over = 10 * across >= 9 * source.herd_size() and not player.sees("still in the water")
    expect player.sees("It carried") == (has_herd_over and not account.is_past_crush_limit())
    expect player.sees("It got {across} across, but the day is a crush.")
      == (has_herd_over and account.is_past_crush_limit())

    player.press("]")
  }

  expect crossings.sum(members => account.sweeps(members).size)
    == player.state.history().now.crushed
  account
}

type Ford = Int where 0 <= it <= 120

test "each crossing tells of just the jams that swept its own animals away" (
  at_narrow: Ford,
  at_wide: Ford,
  seed: u8,
  ticks_left: u8,
) {
  set_time_limit(120s)
  _ = checked_jams(two_fords(at_narrow, 120 - at_wide, seed), 255 - ticks_left)
}

test "getting nine in ten across is a win up to the crush limit, and a crush past it" {
  (herd_size, seed, sweeps, text) = each(
    (50, 3, 1, "It carried 47 across."),
    (57, 3, 2, "It carried 52 across."),
    (50, 9, 3, "It got 47 across, but the day is a crush."),
  )

  source = two_fords(0, herd_size, seed)
  account = checked_jams(source, 1000)
  expect account.sweeps(account.positions()).size == sweeps and at_bank(source, "nw").sees(text)
}

test "at a crush's verdict, w opens the crossing that was crushed, and not a larger one" {
  source = two_fords(120, 80)
  _ = checked_jams(source, 1000)
  expect at_bank(source, each("nw", "nbw")).sees(": 80 went in")
  expect at_bank(source, "n,w").sees(": 120 went in")
}

test "an animal that went in twice is counted once" {
  set_time_limit(120s)
  (river, keys, title, text) = each(
    (2, "nw", "Crossing 1 of 1: 3,000 went in, from 2.8s to 89.9s", "#2701 +2015"),
    (2, "{four_ways_out}nw", "Crossing 1 of 1: 3,000 went in, from 2.8s to 74.1s", "#2701 +1777"),
    (2, "{seven_ways_out}nw", "Crossing 1 of 3: 3,000 went in, from 2.8s to 41.3s", "#2701"),
    (3, "nw", "Crossing 1 of 1: 400 went in, from 8.8s to 29.5s", "It stopped out of sight"),
  )

  player = at_bank(rivers.all[river], keys)
  expect player.sees(title) and player.reads(text)
}

type BandSize = Int where 50 <= it <= 80

test "the replay and the branches count each animal once, however often it went in" (
  at_narrow: BandSize,
  at_wide: BandSize,
  seed: u8,
) {
  set_time_limit(120s)
  source = dead_end(at_narrow, at_wide, seed)
  account = Account.new(World.new(source), 1100)
  crossings = account.crossings()
  largest = crossings.min_by(members => -account.animals(members)) else panic("someone went in")
  var player = at_bank(source, "nrb")
  expect player.reads("The largest crossing took {account.animals(largest)}.")
  player.press("bw")
  expect place(player).crossing().members == largest
  for _ in crossings {
    shown = place(player)
    members = crossings[shown.position]
    expect player.sees(": {account.animals(members)} went in")
    expect shown.rows.map(row => row.link).sorted() == members
    for row in shown.rows {
      expect row.reach == account.reach(row.link)
      expect words.encouragement(shown.story, shown.story.links[row.link])
        == sentences(account, row.link)[1]
    }

    player.press("]")
  }
}

test "the flood is blamed if animals were going in until just before it" {
  set_time_limit(120s)
  (keys, title, reason) = each(
    ("llplpnw", "1,631 went in, from 6.9s to 89.7s", "It was still going when the flood came."),
    (
      "lphhhpnw",
      "1,602 went in, from 6.4s to 88.2s",
      "It left them behind. #1688 needed to see 18 and saw 26, but didn't get to a way down in time.",
    ),
  )

  player = at_bank(rivers.all[0], keys)
  expect player.sees("Crossing 1 of 1: {title}") and player.reads(reason)
}
