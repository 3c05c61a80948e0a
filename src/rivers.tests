import crc
import ./animal { Animal }
import ./land { Terrain, Tool, all_tiles }
import ./routes { Route }
import ./world { Outcome, World }

fn at(tool: Tool, row: land.Row, columns: [land.Column]) -> List<(Tool, Tile)> {
  columns.map(column => (tool, Tile { column, row }))
}

fn play_out(position: Size, works: [(Tool, Tile)]) -> World {
  var world = World.new(all[position])
  for (tool, tile) in works { world.shape(tool, tile) }
  while not world.is_over() { _ = world.step() }
  world
}

// The swimming code relies on this order of terrains.
test "each column has the far side, its bank, water and the near bank, in that order" {
  ground = all[each(0..all.size)].land()
  for tile in all_tiles {
    below = tile.offset(0, 1) else continue
    allowed: List<Terrain> = match ground.at(tile) {
      :far_plain => [:far_plain, :far_bank, :landing]
      :far_bank | :landing => [:water]
      :water => [:water, :steep_bank, :slope]
      else => [:plain, :brush, :rock]
    }

    expect allowed.has(ground.at(below))
  }

  expect all_tiles.all(tile => tile.row > 0 or ground.at(tile) == :far_plain)
}

test "every herd is thousands strong, and a swept animal can walk back to its band" {
  source = all[each(0..all.size)]
  expect source.herd_size() >= 2000
  from_rejoining = Route.new(source.land(), :on_foot, [river.rejoining_tile])
  expect source.land().at(river.rejoining_tile).is_walkable
  expect source.homes().all(home => from_rejoining.distance(home) is not none)
}

test "left alone, the first river stops after six" { expect play_out(0, []).tally().across == 6 }

// What comes of a river if it's only watched, and work that carries it. Every river needs one.
fn known_play(name: Str) -> (Outcome, List<(Tool, Tile)>) {
  match name {
    "The First Six" => (:fizzled, at(:open_path, 10, [19, 20]) + at(:ease_bank, 8, [21]))
    "Strangers" => (:fizzled, at(:lay_grazing, 12, [15, 26]))
    "The Chute" => (:crush, at(:ease_bank, 2, [15, 16, 17, 18, 19, 21, 22]))
    "Thorn Gates" => (
      :fizzled,
      at(:open_path, 9, [10])
        + at(:open_path, 8, [9])
        + at(:open_path, 12, [30])
        + at(:lay_grazing, 12, [11])
        + at(:lay_grazing, 10, [24])
        + at(:ease_bank, 8, [14, 17, 19, 21, 24])
        + at(:ease_bank, 3, [19, 20, 21, 22, 25]),
    )
    else => panic("nobody has shown that {name} can be won")
  }
}

test "no river is won by watching" {
  set_time_limit(120s)
  position = each(0..all.size)
  (outcome, _) = known_play(all[position].name)
  expect outcome != :carried and play_out(position, []).outcome() == outcome
}

test "every river can be won" {
  set_time_limit(120s)
  position = each(0..all.size)
  (_, works) = known_play(all[position].name)
  expect play_out(position, works).outcome() == :carried
}

// A saved day is run again from its work, so it depends on every rule of the simulation.
test "if this fails, days have changed: raise saved_game's rules_edition, and then these numbers" {
  set_time_limit(120s)
  (position, expected) = each((0, 2643757173), (1, 2561085782), (2, 2423636397), (3, 3172446027))
  (_, works) = known_play(all[position].name)
  sum = [play_out(position, []), play_out(position, works)].map(world => {
    places = world.herd.map(member => "{member.spot.x} {member.spot.y} {member.hunger}")
    "{world.tick} {world.crushed} {world.site.land.work_left()} {places.join(" ")}"
  })

  expect crc.crc32(0, sum.join("\n")) == expected
}

fn is_on_its_own_ground(world: World, member: Animal) -> Bool {
  terrain = world.site.land.at(member.tile())
  match member.activity {
    :waiting => terrain.is_walkable
    :swimming(_) | :swept(_) => terrain is :water
    :across => terrain is :far_bank | :landing | :far_plain
  }
}

// A twentieth of each herd, and bolder, so that it's quick to run and still goes in.
fn thinned(source: River, seed: Int) -> River {
  bands = source.bands.map(band => Band {
    size: band.size.ceil_div(20),
    boldest: 0,
    most_timid: band.most_timid / 5,
    home: band.home,
  })

  River { ..source, bands, seed }
}

type Jobs = List<(Tool, u16, u8)> where it.size <= 10

test "on each river, any work leaves every animal on its own ground, and the day ends" (
  position: u8,
  seed: u8,
  jobs: Jobs,
) {
  set_time_limit(120s)
  var world = World.new(thinned(all[position % all.size], seed))
  for (tool, choice, wait) in jobs {
    suitable = all_tiles.filter(tile => land_allows(world, tool, tile))
    if not suitable.is_empty() { world.shape(tool, suitable[choice % suitable.size]) }
    for _ in 0..wait / 4 { step_on_own_ground(edit world) }
  }

  while not world.is_over() {
    expect world.tick < 980
    step_on_own_ground(edit world)
  }
}

fn land_allows(world: World, tool: Tool, tile: Tile) -> Bool {
  var ground = world.site.land
  ground.shape(tool, tile, 0) succeeds
}

fn step_on_own_ground(edit world: World) {
  _ = world.step()
  expect world.herd.filter(member => not is_on_its_own_ground(world, member)) == []
}

// The test above found this one, whose animals used to step off the bank and into the river.
test "an animal that's across stays out of the water where the far bank bends" {
  var world = World.new(thinned(all[0], 0))
  suitable = all_tiles.filter(tile => land_allows(world, :ease_bank, tile))
  world.shape(:ease_bank, suitable[44])
  while not world.is_over() { step_on_own_ground(edit world) }
}
