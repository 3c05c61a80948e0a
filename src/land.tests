import ./samples { sample_land }

const in_brush = Tile { column: 5, row: 9 }
const behind_brush = Tile { column: 5, row: 11 }
const in_river = Tile { column: 5, row: 5 }

test "each tool reshapes its own ground, at its own cost" {
  var land = sample_land()
  (near, far) = (Tile { column: 5, row: 7 }, Tile { column: 5, row: 2 })
  land.shape(:open_path, in_brush, 0)
  land.shape(:ease_bank, near, 0)
  land.shape(:ease_bank, far, 0)
  land.shape(:lay_grazing, behind_brush, 0)
  expect land.at(in_brush) == :path and land.at(behind_brush) == :grazing
  expect land.at(near) == :slope and land.at(far) == :landing
  expect land.work_left() == 2
}

test "a tool is refused on the wrong ground, or when too little work is left" {
  var land = sample_land(budget: 3)
  expect land.shape(each(Tool.all), in_river, 0) fails :wrong_ground(_)
  expect land.shape(:open_path, Tile { column: 30, row: 11 }, 0) fails :wrong_ground(_)
  land.shape(:lay_grazing, behind_brush, 0)
  expect land.shape(:open_path, in_brush, 0) fails :too_costly(:open_path)
}

test "work can be taken back only at the tick when it was done" {
  var land = sample_land()
  land.shape(:open_path, in_brush, 7)
  expect land.take_back(behind_brush, 7) fails :nothing_there
  expect land.take_back(in_brush, 8) fails :already_used(7)
  land.take_back(in_brush, 7)
  expect land == sample_land()
}

test "brush hides the river until a path is opened" {
  var land = sample_land()
  expect not land.can_see(behind_brush, in_river)
  land.shape(:open_path, in_brush, 0)
  expect land.can_see(behind_brush, in_river)
  expect not land.can_see(behind_brush, Tile { column: 9, row: 5 })
}

test "sight reaches nine tiles, and stops at rock" {
  land = sample_land()
  expect land.can_see(Tile { column: 35, row: 14 }, Tile { column: 35, row: 5 })
  expect not land.can_see(Tile { column: 35, row: 14 }, Tile { column: 36, row: 5 })
  expect not land.can_see(Tile { column: 30, row: 12 }, Tile { column: 30, row: 5 })
}

test "sight is the same in both directions" (viewer: Tile) {
  land = sample_land()
  expect all_tiles.all(target => land.can_see(viewer, target) == land.can_see(target, viewer))
}
