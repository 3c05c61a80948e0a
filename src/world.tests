import ./samples { animal_at, sample_river, swimmer_at }

// These two are written from the rules' words, and share only the line of sight with the game.
fn ids_in_sight(world: World, viewer: Animal) -> List<Int> {
  List.filled_by(world.herd.size, id => id).filter(id => {
    other = world.herd[id]
    other.activity is :swimming(_) and world.site.land.can_see(viewer.tile(), other.tile())
  })
}

fn adjusted_threshold(world: World, member: Animal) -> Int {
  member.threshold - member.hunger + world.site.land.flow(member.tile().column) + world.tick / 100
}

// Takes a step, checks it against the rules, and returns how many went in.
fn checked_step(edit world: World) -> Int {
  before = copy world
  entries = world.step().entries
  var newcomers = List<(Int, List<Int>)>()
  for id, member in before.herd {
    if member.activity is not :swimming(_) and world.herd[id].activity is :swimming(_) {
      seen = ids_in_sight(before, member)
      expect seen.size >= adjusted_threshold(before, member)
      expect seen.size == before.sightings.at(member.tile())
      newcomers.push((id, seen))
    }
  }

  expect entries.map(entered => (Int(entered.id), entered.saw.map(id => Int(id)))) == newcomers
  tally = world.tally()
  expect tally.waiting + tally.swimming + tally.swept + tally.across == 100
  expect world.herd.all(
    member => member.activity is not :waiting or world.site.land.at(member.tile()).is_walkable
  )
  entries.size
}

test "the bold band crosses, and the band behind the brush stays" {
  var world = World.new(sample_river()), entered = 0
  for _ in 0..400 { entered += checked_step(edit world) }
  expect entered == world.tally().across and entered >= 50
  expect world.herd.all(member => member.band == 0 or member.activity is :waiting)
}

type Change = shape(Tool, Tile) | take_back(Tile) | wait(u8)
type Changes = List<Change> where it.size <= 8

test "the rules hold however the land is shaped" (seed: u8, changes: Changes) {
  var world = World.new(sample_river(seed))
  for change in changes + [:wait(120)] {
    match change {
      :shape(tool, tile) => world.shape(tool, tile) catch _ {}
      :take_back(tile) => world.take_back(tile) catch _ {}
      :wait(ticks) => for _ in 0..ticks { _ = checked_step(edit world) }
    }
  }
}

test "a path lets the animals behind it see the swimmers at once" {
  var world = World.new(sample_river())
  while world.tally().swimming < 10 { _ = world.step() }
  before = copy world
  world.shape(:open_path, Tile { column: 21, row: 9 })
  expect world.sightings == Sightings.new(world.herd, world.site.land)
  world.take_back(Tile { column: 21, row: 9 })
  expect world.sightings == before.sightings and world.site.land == before.site.land
}

test "a day ends after the flood, with nobody left in the river" (seed: u8) {
  var world = World.new(sample_river(seed))
  while world.outcome() is none { _ = world.step() }
  expect world.outcome() == :fizzled and world.tick >= river.flood_tick
  expect world.tally().waiting + world.tally().across == 100
}

test "an animal hesitates only while it sees too few" {
  var world = World.new(sample_river()), most = 0
  for _ in 0..150 {
    hesitating = world.herd.filter(member => world.is_hesitating(member))
    expect hesitating.all(
      member => ids_in_sight(world, member).size < adjusted_threshold(world, member)
    )
    most = max(most, hesitating.size)
    _ = world.step()
  }

  expect most >= 10
}

test "the rules hold through a crush, and the swept come back to try again" {
  bold = river.Band { size: 100, boldest: 0, most_timid: 0, home: Tile { column: 34, row: 8 } }
  var world = World.new(River { ..sample_river(), bands: [bold] }), entered = 0
  for _ in 0..45 { entered += checked_step(edit world) }
  for column in 35..40 { world.shape(:ease_bank, Tile { column, row: 7 }) }
  while not world.is_over() { entered += checked_step(edit world) }
  expect world.crushed > 0 and entered > 100
}

// The sample river at dawn, with this herd in place of its own.
fn with_herd(herd: [Animal]) -> World {
  dawn = World.new(sample_river())
  source = River {
    ..sample_river(),
    bands: [river.Band { ..dawn.river.bands[0], size: herd.size }],
  }

  World { ..dawn, river: Frozen.of(source), herd, sightings: Sightings.new(herd, dawn.site.land) }
}

test "only an animal that's swept out of a jam counts toward a crush, and it counts each time" {
  (crowd, counted) = each((14, 0), (15, 15))
  spent = List.filled(crowd, animal_at(10, 5, activity: :swimming(600)))
  var world = World { ..with_herd(spent), crushed: 15 }
  sweeps = world.step().sweeps
  expect world.tally().swept == crowd and world.crushed == 15 + counted
  expect sweeps == List.filled_by(counted, id => Sweep { id, tick: 0, tile: spent[id].tile() })
}

test "a jam counts for nothing until it sweeps someone away" {
  var world = with_herd(List.filled(30, animal_at(10, 5, activity: :swimming(0))))
  _ = world.step()
  expect world.tally().swimming == 30 and world.crushed == 0
}

test "an animal is back with the herd about six seconds after it's swept away" {
  var world = with_herd([animal_at(10, 5, activity: :swimming(600))])
  _ = world.step()
  while world.tally().swept == 1 { _ = world.step() }
  expect world.tick == 1 + 61 and world.tally().waiting == 1
}

test "the swept don't count toward a jam" {
  spent = List.filled(14, animal_at(10, 5, activity: :swimming(600)))
  var world = with_herd(spent + [animal_at(10, 5, activity: :swept(30))])
  _ = world.step()
  expect world.tally().swept == 15 and world.crushed == 0
}

test "nobody hesitates in the flood, however many it sees" {
  crowded =
    with_herd([animal_at(24, 7)] + List.filled(59, animal_at(24, 5, activity: :swimming(0))))
  expect World { ..crowded, tick: 900 }.tally().hesitating == 0
}

test "a swimmer that takes the place of one that climbed out doesn't make a jam" {
  (climber, newcomer) = (swimmer_at(24, 3), swimmer_at(24, 4))
  tired = List.filled(13, animal_at(24, 3, activity: :swimming(590)))
  var world = World { ..with_herd([climber, newcomer] + tired), tick: each(0..6) }
  _ = world.step()
  expect (world.tally().across, world.tally().swept, world.crushed) == (1, 0, 0)
}
