import ./samples { sample_land, swimmer_at }

// Runs these swimmers until none is left in the water, and returns how many got across.
fn survivors(take herd: List<Animal>, start: Size) -> Int {
  site = Site.new(sample_land(), [])
  var rng = random.new(1), tick = start
  while herd.any(member => member.activity is :swimming(_)) {
    var crowds = Crowds.new(herd), climbs = Climbs()
    for edit member in herd {
      :swimming(strain) = member.activity else continue
      expect site.land.at(member.tile()) == :water
      swim(edit member, strain, site, tick, edit crowds, edit climbs, edit rng)
    }

    tick += 1
  }

  herd.count(member => member.activity is :across)
}

test "a few swimmers get across, even to a steep bank" {
  expect survivors(List.filled(6, swimmer_at(each(5, 24), 6)), start: 0) == 6
}

test "a jam sweeps many away, and fewer where there's a way out" {
  at_steep_bank = survivors(List.filled(150, swimmer_at(5, 6)), start: 0)
  at_way_out = survivors(List.filled(150, swimmer_at(24, 6)), start: 0)
  expect at_steep_bank < at_way_out < 150
}

test "the flood sweeps away a swimmer who has just set out" {
  expect survivors([swimmer_at(24, 6)], start: river.flood_tick) == 0
}

test "a swept animal rejoins on the near side" {
  site = Site.new(sample_land(), [])
  var member = Animal { ..swimmer_at(24, 5), activity: :swept(ticks_to_rejoin) }
  var rng = random.new(1), ticks = 0
  while member.activity is :swept(ticks_left) {
    drift(edit member, ticks_left, site, edit rng)
    ticks += 1
  }

  expect member.activity == :waiting and member.tile() == river.rejoining_tile
  expect ticks == ticks_to_rejoin + 1
}
