import ./land { Column, Row, Tile }

fn at(tick: Size, column: Column, row: Row) -> Sweep {
  Sweep { id: 0, tick, tile: Tile { column, row } }
}

test "the worst tile has the most sweeps, and on a tie is the earliest, leftmost and topmost" {
  expect of([]) is none
  expect of([at(1, 2, 3), at(2, 9, 4), at(3, 9, 4)])?.worst == at(2, 9, 4)
  expect of([at(1, 9, 4), at(2, 2, 3), at(3, 2, 3), at(4, 9, 4)])?.worst == at(1, 9, 4)
  expect of([at(1, 9, 3), at(1, 2, 4)])?.worst == at(1, 2, 4)
  expect of([at(1, 2, 4), at(1, 2, 3)])?.worst == at(1, 2, 3)
}
