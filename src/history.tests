import ./samples { sample_river }

const bank = Tile { column: 26, row: 7 }

fn is_same(a: World, b: World) -> Bool {
  (a.tick, a.crushed) == (b.tick, b.crushed) and a.herd == b.herd and a.site.land == b.site.land
}

test "work at the latest moment stays on its branch, and work in the past starts another" {
  var day = History.new(sample_river())
  day.seek(60)
  day.shape(:ease_bank, bank)
  day.seek(90)
  expect day.branches.size == 1

  day.seek(30)
  expect day.is_rewound() and day.now.site.land.works.is_empty()
  day.shape(:lay_grazing, Tile { column: 20, row: 12 })
  expect day.position == 1 and day.branch().fork == Fork { parent: 0, tick: 30 }

  day.seek(90)
  expect day.now.site.land.at(bank) == :steep_bank
  day.switch_to(0)
  expect day.now.tick == 90 and day.now.site.land.at(bank) == :slope
}

test "refused work starts no branch, and the end of the day refuses all work" {
  var day = History.new(sample_river())
  day.seek(5000)
  expect day.now.is_over() and day.shape(:ease_bank, bank) fails DayIsOver {}
  day.seek(10)
  expect day.shape(:open_path, bank) fails land.Refusal.wrong_ground(:open_path)
  expect day.branches.size == 1
}

type BankColumn = Int where 22 <= it <= 27
type Move = seek(u8) | ease(BankColumn) | take_back(BankColumn) | switch(u8)
type Moves = List<Move> where it.size <= 12

// The model keeps every world of every branch, and never runs one twice.
test "a history agrees with a film of every branch" (moves: Moves) {
  var day = History.new(sample_river()), films: List<List<World>> = [[World.new(sample_river())]]
  var position = 0, tick = 0
  for move in moves {
    var changed = films[position][tick]
    match move {
      :seek(target) => {
        day.seek(target)
        tick = target
        while films[position].size <= tick {
          var next = films[position][films[position].size - 1]
          entries = next.step()
          expect day.branch().beats[next.tick - 1].entries == entries
          films[position].push(next)
        }
      }
      :switch(choice) => {
        position = choice % films.size
        tick = films[position].size - 1
        day.switch_to(position)
      }
      :ease(column) => {
        day.shape(:ease_bank, Tile { column, row: 7 }) catch _ {}
        changed.shape(:ease_bank, Tile { column, row: 7 }) catch _ {}
      }
      :take_back(column) => {
        day.take_back(Tile { column, row: 7 }) catch _ {}
        changed.take_back(Tile { column, row: 7 }) catch _ {}
      }
    }

    if move is :ease(_) | :take_back(_) and not is_same(changed, films[position][tick]) {
      if tick < films[position].size - 1 {
        films.push(films[position][..=tick])
        position = films.size - 1
      }

      films[position][tick] = changed
    }

    expect day.position == position and is_same(day.now, films[position][tick])
  }

  expect day.branches.size == films.size
  for at, film in films {
    expect day.branches[at].beats.size == film.size - 1
    for shown in 0..film.size by 7 {
      expect is_same(day.branches[at].world_at(shown), film[shown])
    }
  }
}
