import ./samples { sample_land, sample_river }

test "the current is the column's flow, and rises until the flood" {
  ground = sample_land()
  expect [0, 99, 100, 899, 900].map(tick => current(ground, 0, tick)) == [2, 2, 3, 10, 60]
  expect current(ground, 39, 0) == 5
}

test "each band arrives whole, on ground that it can walk" (seed: Int) {
  sample = sample_river(seed)
  (herd, ground) = (sample.herd(), sample.land())
  expect herd.size == sample.herd_size() and herd.count(member => member.band == 1) == 40
  expect herd.all(member => ground.at(member.tile()).is_walkable)
  expect herd.all(member => member.band == 0 or 6 <= member.threshold <= 40)
}
