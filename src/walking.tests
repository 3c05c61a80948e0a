import ./samples { animal_at, sample_land, sample_river }

const west = Tile { column: 8, row: 14 }
const east = Tile { column: 24, row: 14 }

// Returns 100 animals of each of two bands, after they've wandered from their homes for a while.
fn after_wandering(site: Site, mood: Mood) -> List<Animal> {
  var rng = random.new(1)
  var herd = List.filled_by(200, id => {
    home = [west, east][id % 2]
    Animal { threshold: 5, band: id % 2, spot: Spot { x: home.column * 4, y: home.row * 4 } }
  })

  var crowds = Crowds.new(herd)
  for _ in 0..300 {
    for edit walker in herd { wander(edit walker, mood, site, edit crowds, edit rng) }
  }

  expect crowds == Crowds.new(herd)
  expect herd.all(walker => site.land.at(walker.tile()).is_walkable)
  herd
}

test "bands keep to themselves, and grow hungry" {
  site = Site.new(sample_land(), [west, east])
  herd = after_wandering(site, :calm)
  expect herd.all(walker => site.to_homes[walker.band].is_within(walker.tile(), 4))
  expect herd.count(walker => walker.hunger == max_hunger) > 150
}

test "grazing between two bands draws them together, and slows their hunger" {
  var land = sample_land()
  land.shape(:lay_grazing, Tile { column: 16, row: 14 }, 0)
  site = Site.new(land, [west, east])
  herd = after_wandering(site, :calm)
  expect herd.all(walker => site.to_grazing.is_within(walker.tile(), 5))

  // Only those right beside the patch can eat, which is about a third of them.
  unfed = after_wandering(Site.new(sample_land(), [west, east]), :calm)
  expect herd.sum(walker => walker.hunger) < unfed.sum(walker => walker.hunger) - 50
}

test "hesitating and willing animals go to the way down" {
  site = Site.new(sample_land(), [west, east])
  herd = after_wandering(site, each(Mood.hesitating, :willing))
  expect herd.all(walker => site.to_slope.is_within(walker.tile(), 3))
}

// Lets an animal wander for a tick at a time, and returns how many of them made it hungrier.
fn hunger_gained(site: Site, tile: Tile, ticks: Size) -> Int {
  var rng = random.new(1), gained = 0
  for _ in 0..ticks {
    var walker = animal_at(tile.column, tile.row), crowds = Crowds.new([])
    wander(edit walker, :calm, site, edit crowds, edit rng)
    gained += walker.hunger
  }

  gained
}

test "hunger rises half as fast beside grazing, and as usual two tiles from it" {
  var land = sample_land()
  land.shape(:lay_grazing, west, 0)
  site = Site.new(land, [west])
  usual = hunger_gained(site, east, 40_000)
  expect (hunger_gained(site, Tile { ..west, column: 9 }, 40_000) * 100 / usual) is 45..=55
  expect (hunger_gained(site, Tile { ..west, column: 10 }, 40_000) * 100 / usual) is 90..=110
}

// Where an animal settles if it's alone, with nobody to crowd it.
fn resting_place(site: Site, start: Tile, mood: Mood) -> Animal {
  var walker = animal_at(start.column, start.row), rng = random.new(1)
  var crowds = Crowds.new([walker])
  for _ in 0..1500 { wander(edit walker, mood, site, edit crowds, edit rng) }
  walker
}

test "hunger starts at 0, and stops at 8" {
  expect sample_river().herd().all(member => member.hunger == 0)
  expect resting_place(Site.new(sample_land(), [west]), west, :calm).hunger == 8
}

test "grazing draws an animal from twelve tiles' walk, but not from thirteen" {
  (walk, is_drawn) = each((12, true), (13, false))
  patch = Tile { ..west, column: west.column + walk }
  var land = sample_land()
  land.shape(:lay_grazing, patch, 0)
  expect resting_place(Site.new(land, [west]), west, :calm).tile()
    == if is_drawn { patch } else { west }
}

test "a hesitating animal goes to the nearest way down, and not to grazing" {
  var land = sample_land()
  land.shape(:ease_bank, Tile { column: 35, row: 7 }, 0)
  land.shape(:lay_grazing, Tile { column: 31, row: 8 }, 0)
  (start, way_down) = each((29, 25), (32, 35))
  walker = resting_place(Site.new(land, [west]), Tile { column: start, row: 8 }, :hesitating)
  expect walker.tile() == Tile { column: way_down, row: 7 }
}

test "the willing push into a way down that's too full for the hesitating" {
  site = Site.new(sample_land(), [west])
  var herd = List.filled_by(400, id => animal_at(20 + id % 10, 8)), rng = random.new(1)
  var crowds = Crowds.new(herd)
  for _ in 0..200 {
    for edit walker in herd {
      wander(edit walker, :hesitating, site, edit crowds, edit rng)
    }
  }

  (mood, gets_in) = each((Mood.hesitating, false), (Mood.willing, true))
  edit last = herd.first_where(walker => site.to_slope.distance(walker.tile()) == 2) else {
    panic("nobody is queuing")
  }

  for _ in 0..50 { wander(edit last, mood, site, edit crowds, edit rng) }
  expect (site.land.at(last.tile()) == :slope) == gets_in
}
