import ./samples { sample_land }

const on_bank = Tile { column: 5, row: 8 }
const behind_brush = Tile { column: 5, row: 10 }

test "a route goes around the brush, or through a path" {
  var land = sample_land()
  expect Route.new(land, :on_foot, [on_bank]).distance(behind_brush) == 36 * side_length
  land.shape(:open_path, Tile { column: 5, row: 9 }, 0)
  expect Route.new(land, :on_foot, [on_bank]).distance(behind_brush) == 2 * side_length
}

test "a diagonal is shorter than two sides" {
  route = Route.new(sample_land(), :on_foot, [behind_brush])
  expect route.distance(Tile { column: 7, row: 12 }) == 2 * diagonal_length
}

test "nobody walks over the river, or swims over the land" {
  land = sample_land()
  expect Route.to_terrain(land, :on_foot, :slope).distance(Tile { column: 24, row: 1 }) is none
  to_landing = Route.to_terrain(land, :swimming, :landing)
  expect to_landing.distance(Tile { column: 24, row: 6 }) == 4 * side_length
  expect to_landing.distance(Tile { column: 24, row: 7 }) is none
}

test "with no goal, there's no route" {
  expect Route.to_terrain(sample_land(), :on_foot, :grazing).distance(on_bank) is none
}
