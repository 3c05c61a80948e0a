import ./samples { sample_land }

const west = Tile { column: 8, row: 14 }
const east = Tile { column: 24, row: 14 }

// Returns 100 animals of each of two bands, after they've wandered from their homes for a while.
fn after_wandering(site: Site, mood: Mood) -> List<Animal> {
  var rng = random.new(1)
  var herd = List.filled_by(200, id => {
    home = [west, east][id % 2]
    Animal { threshold: 5, band: id % 2, spot: Spot { x: home.column * 4, y: home.row * 4 } }
  })

  var crowds = Crowds.new(herd)
  for _ in 0..300 {
    for edit walker in herd { wander(edit walker, mood, site, edit crowds, edit rng) }
  }

  expect crowds == Crowds.new(herd)
  expect herd.all(walker => site.land.at(walker.tile()).is_walkable)
  herd
}

test "bands keep to themselves, and grow hungry" {
  site = Site.new(sample_land(), [west, east])
  herd = after_wandering(site, :calm)
  expect herd.all(walker => site.to_homes[walker.band].is_within(walker.tile(), 4))
  expect herd.count(walker => walker.hunger == max_hunger) > 150
}

test "grazing between two bands draws them together, and slows their hunger" {
  var land = sample_land()
  land.shape(:lay_grazing, Tile { column: 16, row: 14 }, 0)
  site = Site.new(land, [west, east])
  herd = after_wandering(site, :calm)
  expect herd.all(walker => site.to_grazing.is_within(walker.tile(), 5))

  // Only those right beside the patch can eat, which is about a third of them.
  unfed = after_wandering(Site.new(sample_land(), [west, east]), :calm)
  expect herd.sum(walker => walker.hunger) < unfed.sum(walker => walker.hunger) - 50
}

test "hesitating and willing animals go to the way down" {
  site = Site.new(sample_land(), [west, east])
  herd = after_wandering(site, each(Mood.hesitating, :willing))
  expect herd.all(walker => site.to_slope.is_within(walker.tile(), 3))
}
