import ./diary { Diary }
import ./samples { rough_river, sample_river }

const bank = Tile { column: 26, row: 7 }

test "work at the latest moment stays on its branch, and work in the past starts another" {
  var history = History.new(sample_river())
  history.seek(60)
  history.shape(:ease_bank, bank)
  history.seek(90)
  expect history.branches.size == 1

  history.seek(30)
  expect history.is_rewound() and history.now.site.land.works.is_empty()
  history.shape(:lay_grazing, Tile { column: 20, row: 12 })
  expect history.position == 1 and history.branch().fork == Fork { parent: 0, tick: 30 }

  history.seek(90)
  expect history.now.site.land.at(bank) == :steep_bank
  history.switch_to(0)
  expect history.now.tick == 90 and history.now.site.land.at(bank) == :slope
}

test "refused work starts no branch, and the end of the day refuses all work" {
  var history = History.new(sample_river())
  history.seek(5000)
  expect history.now.is_over() and history.shape(:ease_bank, bank) fails DayIsOver {}
  history.seek(10)
  expect history.shape(:open_path, bank) fails land.Refusal.wrong_ground(:open_path)
  expect history.branches.size == 1
}

// The model keeps every world of every branch, and never runs one twice.
data Film { fork: Fork?, worlds: List<World>, beats: List<Beat> = [] }
data Model { films: List<Film>, position: Size = 0, tick: Size = 0 }

fn Model.now(self) -> read World { @films[@position].worlds[@tick] }

fn Model.seek(edit self, target: Size) {
  edit film = @films[@position]
  var last = film.worlds[film.worlds.size - 1]
  while last.tick < target and last.outcome() is none {
    Events { entries, sweeps } = last.step()
    film.beats.push(Beat { entries, sweeps, swimming: last.tally().swimming })
    film.worlds.push(last)
  }

  @tick = min(target, last.tick)
}

// Returns false if the change is refused.
fn Model.change(edit self, change: fn(edit World) fails land.Refusal) -> Bool {
  var changed: World = @now()
  if changed.outcome() is not none { return false }
  change(edit changed) catch _ { return false }

  film = @films[@position]
  if @tick < film.beats.size {
    fork = Fork { parent: @position, tick: @tick }
    @films.push(Film { fork, worlds: film.worlds[..=@tick], beats: film.beats[..@tick] })
    @position = @films.size - 1
  }

  @films[@position].worlds[@tick] = changed
  true
}

fn Model.forget(edit self, forgotten: Size) {
  gone = @films.remove(forgotten)
  for edit film in @films {
    if film.fork is some(fork) and fork.parent == forgotten {
      film.fork = gone.fork.map(above => Fork { ..above, tick: min(above.tick, fork.tick) })
    } else if edit film.fork is some(fork) and fork.parent > forgotten {
      fork.parent -= 1
    }
  }

  if @position == forgotten {
    if @position == @films.size { @position -= 1 }
    @tick = @films[@position].beats.size
  } else if @position > forgotten {
    @position -= 1
  }
}

// There are few enough of these that moves often name the same one. Together they cost more than
// the budget, and two are on ground that's already a way down.
const jobs: List<(Tool, Tile)> = [
  (:open_path, Tile { column: 8, row: 9 }),
  (:open_path, Tile { column: 21, row: 9 }),
  (:lay_grazing, Tile { column: 20, row: 12 }),
  (:lay_grazing, Tile { column: 30, row: 8 }),
  (:ease_bank, Tile { column: 39, row: 2 }),
] + List.filled_by(6, offset => (Tool.ease_bank, Tile { column: 22 + offset, row: 7 }))

type Job = Int where 0 <= it < 11
type Tick = Int where 0 <= it <= 1000
type Move = seek(Tick) | skip(i8) | shape(Job) | take_back(Job) | switch(u8) | forget(u8)
type Moves = List<Move> where it.size <= 12

fn make_move(edit history: History, edit model: Model, move: Move) {
  match move {
    :seek(target) => {
      history.seek(target)
      model.seek(target)
    }
    :skip(ticks) => make_move(edit history, edit model, :seek((model.tick + ticks).clamp(0, 1000)))
    :switch(choice) => {
      model.position = choice % model.films.size
      model.tick = model.films[model.position].beats.size
      history.switch_to(model.position)
    }
    :forget(choice) => if model.films.size > 1 {
      history.forget(choice % model.films.size)
      model.forget(choice % model.films.size)
    }
    :shape(job) => {
      (tool, tile) = jobs[job]
      is_done = history.shape(tool, tile) succeeds
      expect is_done == model.change((edit changed) => changed.shape(tool, tile))
    }
    :take_back(job) => {
      (_, tile) = jobs[job]
      is_done = history.take_back(tile) succeeds
      expect is_done == model.change((edit changed) => changed.take_back(tile))
    }
  }
}

// Returns the history after these moves. Each branch is then rewound to every `stride`th tick.
fn checked_history(source: River, moves: [Move], stride: Size) -> History {
  var history = History.new(source)
  var model = Model { films: [Film { fork: none, worlds: [World.new(source)] }] }
  for move in moves {
    make_move(edit history, edit model, move)
    expect history.position == model.position and history.now.value == model.now()
    expect history.is_rewound() == (model.tick < model.films[model.position].beats.size)
  }

  check_branches(history, model, stride)
  history
}

fn check_branches(history: History, model: Model, stride: Size) {
  expect history.branches.size == model.films.size
  for at, film in model.films {
    branch = history.branches[at]
    expect branch.fork == film.fork and branch.beats.map(beat => copy beat.value) == film.beats
    expect branch.latest.value == film.worlds[film.beats.size]
    for shown in 0..film.worlds.size by stride {
      expect branch.world_at(shown).value == film.worlds[shown]
    }
  }
}

test "a history agrees with a film of every branch" (is_rough: Bool, moves: Moves) {
  set_time_limit(120s)
  _ = checked_history(if is_rough { rough_river() } else { sample_river() }, moves, stride: 7)
}

// Slack water and no way down, so a fearless band waits until a bank is eased, however late.
fn closed_river() -> River {
  River {
    ..sample_river(),
    plan: sample_river().plan.replace("2", "0").replace("//", "=="),
    bands: [river.Band { size: 60, boldest: 0, most_timid: 0, home: Tile { column: 25, row: 8 } }],
  }
}

test "a history agrees with its film when the flood catches a crossing" {
  set_time_limit(120s)
  caught: List<Move> = [:seek(880), :shape(8), :seek(1000), :shape(0)]
  in_flood: List<Move> = [:seek(900), :shape(2), :seek(930), :shape(1), :seek(1000)]
  undone: List<Move> = [:seek(880), :take_back(8), :seek(1000), :switch(0)]
  history = checked_history(closed_river(), caught + in_flood + undone, stride: 1)
  expect history.branches.all(branch => branch.latest.is_over())
  expect history.branches.map(branch => branch.end() > 960) == [true, true, false]
  expect history.branches.map(branch => branch.latest.site.land.works.size) == [1, 3, 0]
}

test "work on, just before and just after a kept tick is rewound with that tick" {
  tick = each(49, 50, 51)
  first: List<Move> = [:seek(tick), :shape(1), :shape(3), :seek(80), :shape(4), :seek(110)]
  second: List<Move> = [:seek(tick), :take_back(3), :shape(9), :seek(110), :seek(0), :shape(2)]
  history = checked_history(rough_river(), first + second, stride: 1)
  expect history.branches.map(branch => branch.latest.site.land.work_left()) == [4, 7, 7]
}

test "a history agrees with its film on a day that ends early, with everyone across" {
  few = River { ..sample_river(), bands: [river.Band { ..sample_river().bands[0], most_timid: 0 }] }
  moves: List<Move> = [:seek(1000), :shape(0), :skip(-1), :shape(0), :seek(1000)]
  history = checked_history(few, moves, stride: 1)
  expect history.branches.size == 2 and history.now.outcome() == :carried and history.now.tick < 900
}

// After each of these lists of moves, the history is thrown away and run again from its diary. The
// model never stops.
fn check_sittings(source: River, sittings: [List<Move>], stride: Size) {
  var history = History.new(source)
  var model = Model { films: [Film { fork: none, worlds: [World.new(source)] }] }
  for moves in sittings {
    for move in moves { make_move(edit history, edit model, move) }
    history = Diary.new(history).relive(source)
    expect history.position == model.position and history.now.value == model.now()
    check_branches(history, model, stride)
  }
}

test "a day that's run again from its diary agrees with the film, and carries on as it would have" (
  is_rough: Bool,
  first: Moves,
  second: Moves,
) {
  set_time_limit(120s)
  check_sittings(if is_rough { rough_river() } else { sample_river() }, [first, second], stride: 7)
}

test "a diary keeps branches that take back, reorder or add to their parent's work" {
  set_time_limit(120s)
  tick = each(0, 49, 50)
  parent: List<Move> = [:seek(tick), :shape(0), :shape(1), :seek(80), :shape(4), :seek(110)]
  reordered: List<Move> = [:seek(tick), :take_back(0), :shape(0), :seek(90)]
  unchanged: List<Move> = [:switch(0), :seek(95), :shape(2), :take_back(2)]
  before_its_fork: List<Move> = [:seek(80), :take_back(4), :seek(100), :shape(9), :seek(85)]
  check_sittings(rough_river(), [parent, reordered, unchanged, before_its_fork], stride: 1)
}

test "a diary keeps work that was done in the flood" {
  set_time_limit(120s)
  caught: List<Move> = [:seek(880), :shape(8), :seek(1000), :seek(930), :shape(1), :seek(1000)]
  check_sittings(closed_river(), [caught], stride: 7)
}

// The first branch has two children, of which one has the same work and ends where it starts. The
// other has a child from after its own start, and one from before.
const family: List<Move> = [:seek(10), :shape(0), :seek(90)]
  + [:seek(60), :shape(1), :take_back(1)]
  + [:switch(0), :seek(60), :shape(2), :seek(100)]
  + [:seek(80), :shape(3), :seek(90)]
  + [:switch(2), :seek(10), :take_back(0), :seek(40)]

test "the children of a forgotten branch are from its parent, or from none" {
  (forgotten, origins) = each(
    (u8(0), "none, none, 1 at 80, 1 at 10"),
    (u8(1), "none, 0 at 60, 1 at 80, 1 at 10"),
    (u8(2), "none, 0 at 60, 0 at 60, 0 at 10"),
    (u8(3), "none, 0 at 60, 0 at 60, 2 at 10"),
  )

  history = checked_history(rough_river(), family + [:forget(forgotten)], stride: 1)
  expect history.branches
      .map(branch => branch.fork.map(fork => "{fork.parent} at {fork.tick}") else "none")
      .join(", ")
    == origins
}

test "whichever branches are forgotten, and from wherever, the rest come back from a diary" {
  set_time_limit(120s)
  (shown, first, second) = (u8(each(0, 2, 4)), u8(each(0..5)), u8(each(0..4)))
  rewound: List<Move> = family + [:switch(shown), :seek(30), :forget(first)]
  check_sittings(rough_river(), [rewound, [:forget(second), :shape(4)]], stride: 10)
}
