import ./animal { Spot }
import ./history { History }
import ./land { Tile }
import ./river { Band, River }
import ./rivers
import ./samples { sample_river }

fn entry_of(id: AnimalId, tick: Size, column: land.Column, needs: Size, saw: [AnimalId]) -> Entry {
  Entry {
    id,
    tick,
    spot: Spot { x: column * 4, y: 28 },
    threshold: needs,
    hunger: 0,
    current: 0,
    saw,
  }
}

fn story_at(tick: Size, source: River) -> Story {
  var day = History.new(source)
  day.seek(tick)
  Story.new(day.branch())
}

// The sample river, with these bands all gathered at its way down.
fn with_bands(bands: [(Size, animal.Threshold)]) -> River {
  home = Tile { column: 25, row: 9 }
  River {
    ..sample_river(),
    bands: bands.map(((size, threshold)) => Band {
      size,
      boldest: threshold,
      most_timid: threshold,
      home,
    }),
  }
}

test "an animal is tipped by the one that made up its number, in the order that they went in" {
  links = link_entries([
    entry_of(9, 0, 5, needs: 0, saw: []),
    entry_of(4, 1, 5, needs: 0, saw: [9]),
    entry_of(7, 2, 5, needs: 1, saw: [4, 9]),
    entry_of(1, 3, 5, needs: 3, saw: [4, 7, 9]),
    entry_of(9, 200, 5, needs: 0, saw: []),
    entry_of(2, 201, 5, needs: 1, saw: [9]),
  ])

  expect links.map(link => link.tipped_by) == [none, none, 0, 2, none, 4]
  expect links[3].seen == [1, 2, 0] and links[0].followers == [2]
}

test "two crossings become one when an animal sees both" {
  apart = [
    entry_of(0, 0, 2, needs: 0, saw: []),
    entry_of(1, 0, 3, needs: 0, saw: []),
    entry_of(2, 0, 18, needs: 0, saw: []),
  ]

  expect group(link_entries(apart)) == [[0, 1], [2]]
  expect group(link_entries(apart + [entry_of(3, 1, 10, needs: 2, saw: [1, 2])])) == [[0, 1, 2, 3]]
}

test "a crossing that takes everyone ends with nobody left, but not while it's in the water" {
  [crossing] = story_at(900, with_bands([(6, 0)])).crossings else panic("not one crossing")
  expect crossing.members.size == 6
    and crossing.ending is :nobody_left(hardest)
    and hardest.needed <= 2
  expect story_at(900, with_bands([(6, 0)])).links.last() is some(last)
    and story_at(last.entry.tick + 2, with_bands([(6, 0)])).crossings[0].ending == :still_going
}

test "a crossing that's too small names the animal that came nearest to following" {
  source = with_bands([(6, 0), (10, 30), (10, 60)])
  story = story_at(900, source)
  :too_few(holdout) = story.crossings[0].ending else panic("it ended some other way")
  expect source.herd()[holdout.id].threshold == 30
  expect holdout.saw <= 6 and holdout.needed >= 24
}

test "the first river's six go unseen" {
  [crossing] = story_at(900, rivers.all[0]).crossings else panic("not one crossing")
  expect crossing.members.size == 6 and crossing.ending == :unseen
}

test "a crush goes on until the flood" {
  story = story_at(2000, rivers.all[2])
  expect story.largest() is some(position) and story.crossings[position].ending == :flood
}

test "every entry is in one crossing, with everyone that it saw" (seed: u8) {
  story = story_at(400, sample_river(seed))
  expect story.crossings.flat_map(crossing => crossing.members).sorted()
    == List.filled_by(story.links.size, id => id)
  for crossing in story.crossings {
    for id in crossing.members {
      link = story.links[id]
      expect link.seen.all(other => crossing.members.has(other))
      expect link.seen.map(other => story.links[other].entry.id) == link.entry.saw
    }
  }
}

// The hesitating used to fill the ways down, and this crossing ended with the willing stuck behind.
test "a narrow crossing ends for want of courage, and not of room" {
  var day = History.new(River {
    ..rivers.all[0],
    bands: rivers.all[0].bands.map(band => Band { ..band, size: band.size.ceil_div(2) + 3 }),
  })

  for column in [19, 20] { day.shape(:open_path, Tile { column, row: 10 }) }
  day.seek(900)
  expect Story.new(day.branch()).summary_of_largest()?.ending is some(:too_few(_))
}

test "a crossing that ended while others were willing would have left them behind" {
  var day = History.new(with_bands([(60, 0)]))
  day.seek(900)
  first_ten = Story.new(day.branch()).links[..10].map(link => link.entry)
  expect ending(day.branch(), first_ten) is :too_late(holdout) and holdout.saw >= holdout.needed
}
