import ./samples { sample_land, swimmer_at }

// Runs these swimmers until none is left in the water, and returns how many got across.
fn survivors(take herd: List<Animal>, start: Size) -> Int {
  site = Site.new(sample_land(), [])
  var rng = random.new(1), tick = start
  while herd.any(member => member.activity is :swimming(_)) {
    jams = Jams.new(herd)
    var crowds = Crowds.new(herd), climbs = Climbs()
    for edit member in herd {
      :swimming(strain) = member.activity else continue
      expect site.land.at(member.tile()) == :water
      swim(
        edit member,
        strain,
        jams.has(member.tile()),
        site,
        tick,
        edit crowds,
        edit climbs,
        edit rng,
      )
    }

    tick += 1
  }

  herd.count(member => member.activity is :across)
}

test "a few swimmers get across, even to a steep bank" {
  expect survivors(List.filled(6, swimmer_at(each(5, 24), 6)), start: 0) == 6
}

test "a jam sweeps many away, and fewer where there's a way out" {
  at_steep_bank = survivors(List.filled(150, swimmer_at(5, 6)), start: 0)
  at_way_out = survivors(List.filled(150, swimmer_at(24, 6)), start: 0)
  expect at_steep_bank < at_way_out < 150
}

test "the flood sweeps away a swimmer who has just set out" {
  expect survivors([swimmer_at(24, 6)], start: river.flood_tick) == 0
}

// How much one tick tires a swimmer in midstream, who is one of so many on its tile.
fn tiring(crowd: Size, column: land.Column = 10, tick: Size = 0) -> Int {
  var swimmer = swimmer_at(column, 5), climbs = Climbs(), rng = random.new(1)
  var crowds = Crowds.new(List.filled(crowd, swimmer))
  is_in_jam = Jams.new(List.filled(crowd, swimmer)).has(swimmer.tile())
  swim(
    edit swimmer,
    100,
    is_in_jam,
    Site.new(sample_land(), []),
    tick,
    edit crowds,
    edit climbs,
    edit rng,
  )
  :swimming(strain) = swimmer.activity else panic("it left the water")
  strain - 100
}

test "fourteen on a tile tire no faster than one, and fifteen tire much faster" {
  expect tiring(14) == tiring(1) and tiring(15) > 5 * tiring(14)
}

test "a swimmer tires by as much more as the current is stronger" {
  expect tiring(1) > 0
  expect tiring(1, column: 35) == tiring(1) + 3 and tiring(1, tick: 400) == tiring(1) + 4
}

// Puts three fresh swimmers against the far bank at each tick, and lists the tick of each climb.
fn climbing_ticks(column: land.Column) -> List<Int> {
  site = Site.new(sample_land(), [])
  var ticks = List<Int>(), rng = random.new(1)
  for tick in 0..56 {
    var queue = List.filled(3, swimmer_at(column, 3))
    var crowds = Crowds.new(queue), climbs = Climbs()
    for edit member in queue {
      swim(edit member, 0, false, site, tick, edit crowds, edit climbs, edit rng)
      if member.activity is :across { ticks.push(tick) }
    }
  }

  ticks
}

test "a way out takes one a tick, and a steep far bank one in eight ticks" {
  expect climbing_ticks(each(24..=26)) == List.filled_by(56, tick => tick)
  steep = climbing_ticks(each(0, 5, 23, 39))
  expect steep == List.filled_by(7, turn => steep[0] + 8 * turn)
}

test "a swept animal rejoins at the bottom right, six seconds and a tick later" {
  site = Site.new(sample_land(), [])
  var member = Animal { ..swimmer_at(24, 5), activity: :swept(ticks_to_rejoin) }
  var rng = random.new(1), ticks = 0
  while member.activity is :swept(ticks_left) {
    drift(edit member, ticks_left, site, edit rng)
    ticks += 1
  }

  expect member.activity == :waiting and member.tile() == Tile { column: 39, row: 17 }
  expect ticks == 61
}
