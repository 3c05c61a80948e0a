import ./samples { animal_at, sample_land, swimmer_at }

// The sample's ways down are at columns 24 and 25 of row 7, where the current at dawn is 2.
fn entries_at(tick: Size, herd: [Animal]) -> List<Entry> {
  ground = sample_land()
  decide(herd, ground, tick, Sightings.new(herd, ground))
}

fn with_three_swimmers(member: Animal) -> List<Animal> {
  [swimmer_at(24, 5), member, swimmer_at(25, 4), swimmer_at(25, 4)]
}

test "an animal enters when it sees just enough, and not with one fewer" {
  [only] = entries_at(0, with_three_swimmers(animal_at(24, 7, threshold: 1))) else panic("not one")
  expect only.id == 1 and only.needed() == 3 and only.saw == [0, 2, 3]
  expect entries_at(0, with_three_swimmers(animal_at(24, 7, threshold: 2))).is_empty()
}

test "hunger makes an animal bolder, and a rising current more careful" {
  hungry = with_three_swimmers(Animal { ..animal_at(24, 7, threshold: 5), hunger: 4 })
  expect entries_at(99, hungry).size == 1
  expect entries_at(100, hungry).is_empty()
}

test "only swimmers that are in sight count" {
  herd = [
    Animal { ..animal_at(24, 7), hunger: 2 },
    swimmer_at(5, 5),
    animal_at(24, 5, activity: :swept(9)),
    animal_at(24, 1, activity: :across),
    animal_at(24, 8),
    swimmer_at(26, 3),
  ]

  expect entries_at(0, herd).map(entry => copy entry.saw) == [[5]]
}

test "nobody enters from a steep bank, or in the flood" {
  expect entries_at(0, with_three_swimmers(animal_at(23, 7))).is_empty()
  crowded = [animal_at(24, 7)] + List.filled(50, swimmer_at(24, 5))
  expect entries_at(899, crowded).size == 1 and entries_at(900, crowded).is_empty()
}

test "each way down takes one at a time, and those who go together don't see each other" {
  herd = [24, 24, 25].map(column => Animal { ..animal_at(column, 7), hunger: 2 })
  expect entries_at(0, herd).map(entry => (entry.id, entry.saw.size)) == [(0, 0), (2, 0)]
}
