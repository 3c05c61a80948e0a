// The decision to enter the water, and the record of it that the replay shows.
part proofs/sightings

import ./animal { Animal, Current, Hunger, Spot, Threshold }
import ./land { Land, Tile, all_tiles, tile_count }
import ./river

// An animal's position in the herd, which never changes.
pub type AnimalId = Size

// `saw` lists the animals that it could see crossing at `tick`, in order of their ids.
pub data Entry {
  id: AnimalId,
  tick: Size,
  spot: Spot,
  threshold: Threshold,
  hunger: Hunger,
  current: Current,
  saw: List<AnimalId>,
}

// How many animals these are. One that's swept away and tries again has several entries, so a count
// of entries isn't a count of animals.
pub fn head_count(ids: [AnimalId]) -> Size {
  claim every herd_size: Size {
    if ids.all(id => id < herd_size) { result <= herd_size }
  }

  animals = Set.of(ids)
  prove every herd_size: Size {
    if ids.all(id => id < herd_size) { animals.size <= herd_size }
  } by {
    fit_the_herd(animals, herd_size)
  }

  animals.size
}

pub proof fn fit_the_herd(animals: Set<AnimalId>, herd_size: Size) {
  claim if every id in animals { id < herd_size } { animals.size <= herd_size }

  if every id in animals { id < herd_size } {
    pigeonhole_in_range(animals.keys(), id => id, 0, herd_size)
  }
}

pub fn Entry.needed(self) -> Size { animal.needed(@threshold, @hunger, @current) }

pub fn needs(member: Animal, ground: Land, tick: Size) -> Size {
  animal.needed(member.threshold, member.hunger, river.current(ground, member.tile().column, tick))
}

pub spec fn sees_crossing(viewer: Tile, other: Animal, ground: Land) -> Bool {
  other.activity is :swimming(_) and ground.can_see(viewer, other.tile())
}

pub spec fn count_seen(viewer: Tile, herd: [Animal], ground: Land) -> Int {
  herd.count(other => sees_crossing(viewer, other, ground))
}

// None is added, none is missing, and none is there twice.
pub spec fn lists_exactly(ids: [AnimalId], viewer: Tile, herd: [Animal], ground: Land) -> Bool {
  (every id in ids { id < herd.size and sees_crossing(viewer, herd[id], ground) })
    and (every id in 0..herd.size {
      if sees_crossing(viewer, herd[id], ground) { ids.has(id) }
    })
    and (every at in 1..ids.size { ids[at - 1] < ids[at] })
}

// The entry is true to the animal and the moment, and the animal saw enough from a way down, before
// the flood.
pub spec fn is_justified(entry: Entry, herd: [Animal], ground: Land, tick: Size) -> Bool {
  member = herd.get(entry.id) else return false
  member.activity is :waiting
    and ground.at(member.tile()) is :slope
    and tick < 900
    and entry.tick == tick
    and entry.spot == member.spot
    and entry.threshold == member.threshold
    and entry.hunger == member.hunger
    and entry.current == river.current(ground, member.tile().column, tick)
    and lists_exactly(entry.saw, member.tile(), herd, ground)
    and entry.saw.size >= member.threshold + entry.current - member.hunger
}

// It's on a way down before the flood, and sees enough.
pub spec fn is_ready(member: Animal, herd: [Animal], ground: Land, tick: Size) -> Bool {
  tile = member.tile()
  member.activity is :waiting
    and ground.at(tile) is :slope
    and tick < 900
    and count_seen(tile, herd, ground)
      >= member.threshold + river.current(ground, tile.column, tick) - member.hunger
}

// Every animal that's ready goes in, unless one with a lower id takes its way down.
pub spec fn none_holds_back(entries: [Entry], herd: [Animal], ground: Land, tick: Size) -> Bool {
  every id, member in herd {
    if is_ready(member, herd, ground, tick) {
      any entry in entries { entry.id <= id and entry.spot.tile() == member.tile() }
    }
  }
}

// No two are from the same way down, and so no animal has two.
pub spec fn take_turns(entries: [Entry]) -> Bool {
  every later in 0..entries.size {
    every earlier in 0..later { entries[earlier].spot.tile() != entries[later].spot.tile() }
  }
}

fn swimmers_seen_from(viewer: Tile, herd: [Animal], ground: Land) -> List<AnimalId> {
  claim lists_exactly(result, viewer, herd, ground)
  claim result.size == count_seen(viewer, herd, ground)

  var seen = List<AnimalId>()
  for id, other in herd {
    if other.activity is :swimming(_) and ground.can_see(viewer, other.tile()) { seen.push(id) }
  }

  seen
}

// For each tile on which someone is waiting, how many swimmers can be seen from it. This is much
// quicker than listing them for each animal.
pub type Sightings { counts: List<Size> } where counts.size == tile_count

// Each waiting animal is told how many it can see.
pub spec fn Sightings.are_true(self, herd: [Animal], ground: Land) -> Bool {
  every member in herd {
    if member.activity is :waiting {
      @at(member.tile()) == count_seen(member.tile(), herd, ground)
    }
  }
}

pub fn Sightings.new(herd: [Animal], ground: Land) -> Sightings {
  claim result.are_true(herd, ground)

  var swimmers = List.filled(tile_count, 0), is_watching = List.filled(tile_count, false)
  for id, member in herd {
    invariant every other in herd[..id] {
      if other.activity is :waiting { is_watching[other.tile().index()] }
    }

    // This is all that the proof below needs to know about `swimmers`.
    invariant every index in 0..tile_count { swimmers[index] == swimmers_on(index, herd[..id]) }

    if member.activity is :swimming(_) { swimmers[member.tile().index()] += 1 }
    if member.activity is :waiting { is_watching[member.tile().index()] = true }
  }

  targets = all_tiles.filter(tile => swimmers[tile.index()] > 0)
  proof tiles_are_in_order()
  prove every viewer in all_tiles {
    seen_among(targets, swimmers, viewer, ground) == count_seen(viewer, herd, ground)
  } by {
    busy_tiles_add_up(swimmers, viewer, herd, ground)
  }

  Sightings {
    counts: all_tiles.map(viewer => {
      if not is_watching[viewer.index()] { return 0 }
      targets.sum(target => if ground.can_see(viewer, target) {
        swimmers[target.index()]
      } else {
        0
      })
    }),
  }
}

pub fn Sightings.at(self, viewer: Tile) -> Size { @counts[viewer.index()] }

// Returns an entry for each animal that goes in at this tick. Each way down has room for one.
pub fn decide(herd: [Animal], ground: Land, tick: Size, sightings: Sightings) -> List<Entry> {
  claim every entry in result { is_justified(entry, herd, ground, tick) }
  claim if sightings.are_true(herd, ground) { none_holds_back(result, herd, ground, tick) }
  claim take_turns(result)

  var entries = List<Entry>()
  if tick >= river.flood_tick { return entries }
  for id, member in herd {
    invariant every entry in entries { entry.id < id }
    invariant if sightings.are_true(herd, ground) {
      every other in 0..id {
        if is_ready(herd[other], herd, ground, tick) {
          any entry in entries {
            entry.id <= other and entry.spot.tile() == herd[other].tile()
          }
        }
      }
    }

    tile = member.tile()
    if member.activity is not :waiting or ground.at(tile) is not :slope { continue }
    if sightings.at(tile) < needs(member, ground, tick) { continue }
    if entries.any(earlier => earlier.spot.tile() == tile) { continue }

    entry = Entry {
      id,
      tick,
      spot: member.spot,
      threshold: member.threshold,
      hunger: member.hunger,
      current: river.current(ground, tile.column, tick),
      saw: swimmers_seen_from(tile, herd, ground),
    }

    // `sightings` only saves time. What lets an animal in is the list that the replay will show.
    if entry.saw.size >= entry.needed() { entries.push(entry) }
  }

  entries
}
