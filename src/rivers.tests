import ./land { Terrain, Tool, all_tiles }
import ./routes { Route }
import ./world { World }

fn at(tool: Tool, row: land.Row, columns: [land.Column]) -> List<(Tool, Tile)> {
  columns.map(column => (tool, Tile { column, row }))
}

fn play_out(position: Size, works: [(Tool, Tile)]) -> World {
  var day = World.new(all[position])
  for (tool, tile) in works { day.shape(tool, tile) }
  while not day.is_over() { _ = day.step() }
  day
}

// The swimming code relies on this order of terrains.
test "each column has the far side, its bank, water and the near bank, in that order" {
  ground = all[each(0..all.size)].land()
  for tile in all_tiles {
    below = tile.offset(0, 1) else continue
    allowed: List<Terrain> = match ground.at(tile) {
      :far_plain => [:far_plain, :far_bank, :landing]
      :far_bank | :landing => [:water]
      :water => [:water, :steep_bank, :slope]
      else => [:plain, :brush, :rock]
    }

    expect allowed.has(ground.at(below))
  }

  expect all_tiles.all(tile => tile.row > 0 or ground.at(tile) == :far_plain)
}

test "every herd is thousands strong, and a swept animal can walk back to its band" {
  source = all[each(0..all.size)]
  expect source.herd_size() >= 2000
  from_rejoining = Route.new(source.land(), :on_foot, [river.rejoining_tile])
  expect source.land().at(river.rejoining_tile).is_walkable
  expect source.homes().all(home => from_rejoining.distance(home) is not none)
}

test "left alone, the first river stops after six" { expect play_out(0, []).tally().across == 6 }

test "no river is won by watching" {
  set_time_limit(120s)
  (position, outcome) = each((0, world.Outcome.fizzled), (1, :fizzled), (2, :crush), (3, :fizzled))
  expect play_out(position, []).outcome() == outcome
}

test "paths and a wider way down carry The First Six" {
  works = at(:open_path, 10, [19, 20]) + at(:ease_bank, 8, [21])
  expect play_out(0, works).outcome() == :carried
}

test "grazing carries Strangers" {
  expect play_out(1, at(:lay_grazing, 12, [15, 26])).outcome() == :carried
}

test "more ways out carry The Chute" {
  expect play_out(2, at(:ease_bank, 2, [15, 16, 17, 18, 19, 21, 22])).outcome() == :carried
}

test "all three tools carry Thorn Gates" {
  works = at(:open_path, 9, [10])
    + at(:open_path, 8, [9])
    + at(:open_path, 12, [30])
    + at(:lay_grazing, 12, [11])
    + at(:lay_grazing, 10, [24])
    + at(:ease_bank, 8, [14, 17, 19, 21, 24])
    + at(:ease_bank, 3, [19, 20, 21, 22, 25])
  expect play_out(3, works).outcome() == :carried
}
