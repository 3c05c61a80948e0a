import ./animal { Spot }
import ./history { History }
import ./land { Tile }
import ./onlooker { Account, Dive, needed_by, seen_by }
import ./river { Band, River }
import ./rivers
import ./samples { rough_river, sample_river, with_no_way_out }
import ./words

fn entry_of(id: AnimalId, tick: Size, column: land.Column, needs: Size, saw: [AnimalId]) -> Entry {
  Entry {
    id,
    tick,
    spot: Spot { x: column * 4, y: 28 },
    threshold: needs,
    hunger: 0,
    current: 0,
    saw,
  }
}

fn story_at(tick: Size, source: River) -> Story {
  var history = History.new(source)
  history.seek(tick)
  Story.new(history.branch())
}

// The sample river, with these bands all gathered at its way down.
fn with_bands(bands: [(Size, animal.Threshold)]) -> River {
  home = Tile { column: 25, row: 9 }
  River {
    ..sample_river(),
    bands: bands.map(((size, threshold)) => Band {
      size,
      boldest: threshold,
      most_timid: threshold,
      home,
    }),
  }
}

test "an animal is tipped by the one that made up its number, in the order that they went in" {
  links = link_entries([
    entry_of(9, 0, 5, needs: 0, saw: []),
    entry_of(4, 1, 5, needs: 0, saw: [9]),
    entry_of(7, 2, 5, needs: 1, saw: [4, 9]),
    entry_of(1, 3, 5, needs: 3, saw: [4, 7, 9]),
    entry_of(9, 200, 5, needs: 0, saw: []),
    entry_of(2, 201, 5, needs: 1, saw: [9]),
  ])

  expect links.map(link => link.tipped_by) == [none, none, 0, 2, none, 4]
  expect links[3].seen == [1, 2, 0] and links[0].followers == [2]
}

test "two crossings become one when an animal sees both" {
  apart = [
    entry_of(0, 0, 2, needs: 0, saw: []),
    entry_of(1, 0, 3, needs: 0, saw: []),
    entry_of(2, 0, 18, needs: 0, saw: []),
  ]

  expect group(link_entries(apart)) == [[0, 1], [2]]
  expect group(link_entries(apart + [entry_of(3, 1, 10, needs: 2, saw: [1, 2])])) == [[0, 1, 2, 3]]
}

test "a crossing that takes everyone has carried the herd, but not while it's in the water" {
  [crossing] = story_at(900, with_bands([(6, 0)])).crossings else panic("not one crossing")
  expect crossing.members.size == 6
    and crossing.ending is :carried(6, hardest)
    and hardest.needed <= 2
  expect story_at(900, with_bands([(6, 0)])).links.last() is some(last)
    and story_at(last.entry.tick + 2, with_bands([(6, 0)])).crossings[0].ending == :still_going
}

test "a crossing that's too small names the animal that came nearest to following" {
  source = with_bands([(6, 0), (10, 30), (10, 60)])
  story = story_at(900, source)
  :too_few(holdout) = story.crossings[0].ending else panic("it ended some other way")
  expect source.herd()[holdout.id].threshold == 30
  expect holdout.saw <= 6 and holdout.needed >= 24
}

test "the first river's six go unseen" {
  [crossing] = story_at(900, rivers.all[0]).crossings else panic("not one crossing")
  expect crossing.members.size == 6 and crossing.ending == :unseen
}

test "a crush goes on until the flood" {
  story = story_at(2000, rivers.all[2])
  expect story.largest() is some(position) and story.crossings[position].ending == :flood
}

test "every entry is in one crossing, with everyone that it saw" (seed: u8) {
  story = story_at(400, sample_river(seed))
  expect story.crossings.flat_map(crossing => crossing.members).sorted()
    == List.filled_by(story.links.size, id => id)
  for crossing in story.crossings {
    for id in crossing.members {
      link = story.links[id]
      expect link.seen.all(other => crossing.members.has(other))
      expect link.seen.map(other => story.links[other].entry.id) == link.entry.saw
    }
  }
}

// Why nobody would have followed the last of these entries, had none of them got across.
fn ending_short(branch: Branch, entries: [Entry]) -> Ending { ending(branch, entries, fates: []) }

// The hesitating used to fill the ways down, and this crossing ended with the willing stuck behind.
test "a narrow crossing ends for want of courage, and not of room" {
  var history = History.new(River {
    ..rivers.all[0],
    bands: rivers.all[0].bands.map(band => Band { ..band, size: band.size.ceil_div(2) + 3 }),
  })

  for column in [19, 20] { history.shape(:open_path, Tile { column, row: 10 }) }
  history.seek(900)
  story = Story.new(history.branch())
  largest = story.crossings[story.largest() else panic("someone went in")]
  expect ending_short(history.branch(), largest.members.map(id => story.links[id].entry))
    is :too_few(_)
}

test "a crossing that ended while others were willing would have left them behind" {
  var history = History.new(with_bands([(60, 0)]))
  history.seek(900)
  first_ten = Story.new(history.branch()).links[..10].map(link => link.entry)
  expect ending_short(history.branch(), first_ten) is :too_late(holdout)
    and holdout.saw >= holdout.needed
}

// Why a crossing ended, from the onlooker's film.
fn ending_seen(account: Account, members: [Size]) -> Ending {
  dives = members.map(dive => account.dives[dive])
  is_in_water = dives.any(dive => {
    account.film[dive.tick + 1..].all(world => world.herd[dive.id].activity is :swimming(_))
  })

  if is_in_water { return :still_going }
  across = dives.count(dive => account.got_across(dive))
  if 10 * across < 9 * account.film[0].herd.size { return ending_after(account, dives) }
  if account.is_past_crush_limit() { :crush(across) } else { :carried(across, hardest_of(dives)) }
}

fn hardest_of(dives: [Dive]) -> Holdout {
  most = dives.map(dive => dive.needed).max()
  hardest = dives.first_where(dive => dive.needed == most) else panic("one has the most")
  Holdout { id: hardest.id, saw: hardest.seen.size, needed: hardest.needed }
}

fn ending_after(account: Account, dives: [Dive]) -> Ending {
  last = dives[dives.size - 1]
  after = account.film[last.tick + 1]
  if not after.herd.any(member => member.activity is :waiting) {
    return :nobody_left(hardest_of(dives))
  }

  if last.tick >= 890 { return :flood }
  var watchers = List<Holdout>()
  for id, member in after.herd {
    if member.activity is :waiting
        and after.site.land.can_see(member.tile(), after.herd[last.id].tile()) {
      watchers.push(Holdout { id, saw: seen_by(after, member), needed: needed_by(after, member) })
    }
  }

  [nearest, ..] = watchers.sorted_by(watcher => watcher.needed - watcher.saw) else return :unseen
  if nearest.saw >= nearest.needed { :too_late(nearest) } else { :too_few(nearest) }
}

// Returns the story of a day up to this tick, after comparing all of it with an onlooker's.
fn checked_story(tick: Size, source: River) -> Story {
  (story, account) = (story_at(tick, source), Account.new(World.new(source), tick))
  expect story.links.size == account.dives.size
  for id, dive in account.dives {
    link = story.links[id]
    expect link.entry == Entry {
      id: dive.id,
      tick: dive.tick,
      spot: dive.member.spot,
      threshold: dive.member.threshold,
      hunger: dive.member.hunger,
      current: dive.current,
      saw: dive.seen.map(other => account.dives[other].id).sorted(),
    }

    expect link.seen.sorted() == dive.seen and link.tipped_by == dive.tipper
    expect link.followers == account.followers(id)
  }

  expect story.crossings.map(crossing => crossing.members) == account.crossings()
  for crossing in story.crossings {
    expect crossing.ending == ending_seen(account, crossing.members)
    expect crossing.sweeps.map(sweep => (sweep.tick, sweep.tile.index())).sorted()
      == account.sweeps(crossing.members).map(((at, tile)) => (at, tile.index())).sorted()
  }

  story
}

test "the story agrees with an onlooker's, at any time of day" (seed: u8, seconds: u8) {
  set_time_limit(120s)
  _ = checked_story(5 * Int(seconds), rough_river(seed))
}

test "the story agrees with an onlooker's when animals go in twice, and when nobody is left" {
  rough = checked_story(1000, rough_river())
  expect Set.of(rough.links.map(link => link.entry.id)).size < rough.links.size
  expect rough.crossings.size > 1

  few = with_bands([(10, 0), (10, 6)])
  expect checked_story(1000, few).crossings[0].ending is :carried(20, _)
  no_way_out = River { ..few, plan: with_no_way_out(few.plan) }
  expect checked_story(1000, no_way_out).crossings[0].ending is :nobody_left(_)
}

test "leaders at one tick are one crossing within nine tiles, and two beyond that or a tick apart" {
  (tick, column, crossings) = each((0, 11, 1), (0, 12, 2), (1, 3, 2))
  leaders = [entry_of(0, 0, 2, needs: 0, saw: []), entry_of(1, tick, column, needs: 0, saw: [])]
  expect group(link_entries(leaders)).size == crossings
}

// Returns the ending that there would have been after each entry, had it been the last.
fn checked_endings(source: River) -> List<(Size, Ending)> {
  account = Account.new(World.new(source), 1000)
  var history = History.new(source)
  history.seek(1000)
  entries = Story.new(history.branch()).links.map(link => link.entry)
  List.filled_by(entries.size, last => {
    reason = ending_short(history.branch(), entries[..=last])
    expect reason == ending_after(account, account.dives[..=last])
    (entries[last].tick, reason)
  })
}

test "an ending is judged just after the last animal went in, and seeing just enough isn't too few" {
  reasons = checked_endings(rough_river(3)).map(((_, reason)) => reason)
  expect reasons.any(reason => reason is :too_late(holdout) and holdout.saw == holdout.needed)
  expect reasons.any(reason => reason is :too_few(holdout) and holdout.saw + 1 == holdout.needed)
}

test "the flood ends just those crossings whose last animal went in at 89.0s or later" {
  set_time_limit(120s)

  // In slack water with no way out, the swept keep coming back to try again.
  plan = with_no_way_out(sample_river().plan.replace("2", "0"))
  endings = checked_endings(River { ..with_bands([(250, 0)]), plan, seed: 3 })
  expect [889, 890, 898, 899].all(wanted => endings.any(((tick, _)) => tick == wanted))
  expect endings.all(((tick, reason)) => (reason is :flood) == (tick >= 890))
}

// A fearless band waits behind a steep bank until it's eased at this tick, and the day runs out.
fn late_start(tick: Size, size: Size, stragglers: Size) -> Story {
  source = with_bands([(size, 0), (stragglers, 999)])
  var history =
    History.new(River { ..source, plan: source.plan.replace("2", "0").replace("//", "==") })
  history.seek(tick)
  history.shape(:ease_bank, Tile { column: 25, row: 7 })
  history.seek(1000)
  Story.new(history.branch())
}

type Late = Int where 870 <= it < 900
type Few = Int where 1 <= it <= 20

test "however late a crossing starts, the flood is blamed just if it was going in the last second" (
  tick: Late,
  size: Few,
) {
  set_time_limit(120s)
  story = late_start(tick, size, stragglers: size)
  for crossing in story.crossings {
    last = story.links[crossing.members[crossing.members.size - 1]].entry
    expect (crossing.ending is :flood) == (last.tick >= 890)
  }
}

test "getting nine in ten across comes before the flood" {
  story = late_start(490, 420, stragglers: 0)
  expect story.links.last()?.entry.tick == 899 and story.crossings[0].ending is :carried(_, _)
}

test "leaving nobody waiting comes before the flood" {
  (everyone, most) = (late_start(888, 2, stragglers: 0), late_start(888, 2, stragglers: 1))
  expect everyone.links[1].entry.tick >= 890 and everyone.crossings[0].ending is :nobody_left(_)
  expect most.crossings[0].ending == :flood
}

type Fearless = Int where 1 <= it <= 90
type Stragglers = Int where 0 <= it <= 10
type FarBank = eased | steep | sheer

test "a crossing is said to have carried the herd just if it got nine in ten across with no crush" (
  fearless: Fearless,
  stragglers: Stragglers,
  far_bank: FarBank,
) {
  set_time_limit(120s)
  wide = sample_river().plan.replace("==//==", "//////")
  plan = match far_bank {
    :eased => wide
    :steep => wide.replace("^", "_")
    :sheer => with_no_way_out(wide)
  }

  source = River { ..with_bands([(fearless, 0), (stragglers, 999)]), plan }
  (story, account) = (story_at(1000, source), Account.new(World.new(source), 1000))
  for position, members in account.crossings() {
    across = members.count(dive => account.got_across(account.dives[dive]))
    expect words.ending(story.crossings[position].ending).contains("carried")
      == (10 * across >= 9 * (fearless + stragglers) and not account.is_past_crush_limit())
  }
}

test "eighteen of twenty carry the herd, and seventeen don't" {
  (fearless, is_carried) = each((18, true), (17, false))
  story = checked_story(1000, with_bands([(fearless, 0), (20 - fearless, 999)]))
  expect (story.crossings[0].ending is :carried(_, _)) == is_carried
}

// A story of crossings with so many animals and sweeps each.
fn story_with(crossings: [(Size, Size)]) -> Story {
  sweep = Sweep { id: 0, tick: 1, tile: Tile { column: 0, row: 0 } }
  Story {
    links: link_entries([entry_of(0, 0, 2, needs: 0, saw: [])]),
    crossings: crossings.map(((size, sweeps)) => Crossing {
      members: [0],
      size,
      sweeps: List.filled(sweeps, sweep),
      ending: :unseen,
    }),
  }
}

test "a tie for the most animals or the most sweeps goes to the earliest crossing" {
  expect story_with([(3, 2), (9, 0), (9, 1)]).largest() == 1
  expect story_with([(9, 1), (3, 2), (4, 2)]).most_swept() == 1
}

test "an animal that was tipped twice by the same one is one more, and not two" {
  links = link_entries([
    entry_of(0, 0, 5, needs: 0, saw: []),
    entry_of(1, 1, 5, needs: 1, saw: [0]),
    entry_of(1, 200, 5, needs: 1, saw: [0]),
  ])

  expect words.encouragement(Story { links, crossings: [] }, links[0]).contains("it tipped 1 more")
}
