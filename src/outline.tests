import ./animal { Spot }
import ./entry { Entry }

// Each link is tipped by the one at this position, and is named by its own. Links that are
// `herd_size` apart are the same animal.
fn drawn(tippers: [Size?], herd_size: Size = 1000) -> List<Text> {
  links = List.filled_by(tippers.size, id => Link {
    entry: Entry {
      id: id % herd_size,
      tick: id,
      spot: Spot { x: 0, y: 0 },
      threshold: 0,
      hunger: 0,
      current: 0,
      saw: [],
    },
    seen: [],
    tipped_by: tippers[id],
    followers: List<Size>
      .filled_by(tippers.size, other => other)
      .filter(other => tippers[other] == id),
  })

  crossing = Crossing {
    members: List.filled_by(tippers.size, id => id),
    size: min(tippers.size, herd_size),
    sweeps: [],
    ending: :unseen,
  }

  rows(links, crossing).map(row => "{row.lines}{row.link} +{row.reach}")
}

test "the largest following carries straight on, and the others branch off" {
  expect drawn([none, 0, 0, 1, 1, 2, 3, none]) == [
    "0 +6",
    "├─2 +1",
    "│ 5 +0",
    "1 +3",
    "├─4 +0",
    "3 +1",
    "6 +0",
    "7 +0",
  ]
}

test "a long chain stays at the margin" {
  chain = List<Size?>.filled_by(500, id => if id == 0 { none } else { id - 1 })
  expect drawn(chain) == List.filled_by(500, id => "{id} +{499 - id}")
}

test "an animal that goes in again has another row, but counts once, and never for itself" {
  expect drawn([none, 0, 1, 2, 3], herd_size: 3) == ["0 +2", "1 +2", "2 +2", "3 +1", "4 +0"]
}
