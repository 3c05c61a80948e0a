// Reads a branch's entries as crossings, and works out who encouraged whom and why each one ended.
import ./animal { Activity, Animal }
import ./entry { AnimalId, Entry }
import ./history { Beat, Branch, Wave }
import ./river
import ./world { Sweep, World }

// The flood ends a crossing whose last animal went in within this many ticks of it.
const flood_margin = 10

// A position in `Story.links`.
pub type LinkId = Size

// An entry, and its place among the others. `seen` has the link by which each of `entry.saw` had
// gone in. `tipped_by` is the one that made up the number it needed, and is none for a leader.
pub data Link { entry: Entry, seen: List<LinkId>, tipped_by: LinkId?, followers: List<LinkId> = [] }

pub data Holdout { id: AnimalId, saw: Size, needed: Size }

// A crossing that got nine in ten across has carried the herd, unless its branch is past the crush
// limit. Any other ending says why nobody followed its last animal, judged just after that one went
// in. `hardest` needed to see the most, of those who went.
pub type Ending =
  | still_going
  | carried(across: Size, hardest: Holdout)
  | crush(across: Size)
  | nobody_left(hardest: Holdout)
  | flood
  | unseen             // Nobody who was waiting could see it.
  | too_few(Holdout)   // This one came the nearest to following.
  | too_late(Holdout)  // This one saw enough, but didn't get to a way down while it did.

// Entries that are joined by who saw whom, in the order that they happened. `sweeps` has one for
// each of them that ended by being swept out of a jam, also in order. `size` counts each animal
// once.
pub data Crossing { members: List<LinkId>, size: Size, sweeps: List<Sweep>, ending: Ending }

pub data Summary { size: Size, ending: Ending }

pub data Story { links: List<Link>, crossings: List<Crossing> }

// `seen` has each animal of `saw` by the last of its entries before this one, which is at `id`.
spec fn names_its_witnesses(link: Link, id: Int, entries: [Entry]) -> Bool {
  link.seen.size == link.entry.saw.size and every at, seen in link.seen {
    seen < id <= entries.size
      and entries[seen].id == link.entry.saw[at]
      and every later in seen + 1..id { entries[later].id != link.entry.saw[at] }
  }
}

// Of those that it saw, the ones who went in before the tipper were too few, and with it enough.
spec fn names_its_tipper(link: Link) -> Bool {
  needs = link.entry.threshold + link.entry.current - link.entry.hunger
  tipper = link.tipped_by else return needs <= 0
  link.seen.has(tipper)
    and link.seen.count(other => other < tipper) < needs
    and link.seen.count(other => other <= tipper) >= needs
}

spec fn tells(links: [Link], entries: [Entry]) -> Bool {
  links.size == entries.size and every id, link in links {
    link.entry == entries[id] and names_its_witnesses(link, id, entries) and names_its_tipper(link)
  }
}

// At most `at` of the ids are below the one that sorts to `at`, and more than that are up to it.
proof fn is_nth_smallest(ids: [LinkId], at: Int) {
  require 0 <= at < ids.size

  claim ids.has(ids.sorted()[at])
  claim ids.count(other => other < ids.sorted()[at]) <= at
  claim ids.count(other => other <= ids.sorted()[at]) > at

  ordered = ids.sorted()
  nth = ordered[at]
  prove ordered[at..].count(other => other < nth) == 0
  prove ordered[..at + 1].count(other => other <= nth) == at + 1
}

proof fn sweeps_add_up(beats: [Frozen<Beat>]) {
  claim beats.flat_map(beat => beat.sweeps).size == beats.sum(beat => beat.sweeps.size)

  if not beats.is_empty() { sweeps_add_up(beats[..beats.size - 1]) }
}

pub fn Story.new(branch: Branch) -> Story {
  claim tells(result.links, branch.beats.flat_map(beat => beat.entries))

  // Every sweep is told in exactly one crossing, so they add up to the crush count.
  claim every sweep: Sweep {
    result.crossings.sum(crossing => crossing.sweeps.count_of(sweep))
      == branch.beats.flat_map(beat => beat.sweeps).count_of(sweep)
  }

  claim result.crossings.sum(crossing => crossing.sweeps.size) == branch.latest.crushed

  // However often its animals went in, no crossing is larger than the herd.
  claim every crossing in result.crossings { crossing.size <= branch.latest.herd.size }

  links = link_entries(branch.beats.flat_map(beat => beat.entries))
  latest = latest_links(links)
  herd = branch.latest.herd
  prove every entered in branch.beats.flat_map(beat => beat.entries) { entered.id < herd.size }
  prove every link in links { link.entry.id < herd.size }
  groups = group(links)
  sweeps = share_out(branch.beats.flat_map(beat => beat.sweeps), links, groups)
  crossings = List.filled_by(groups.size, position => {
    members = groups[position]
    entries = members.map(id => links[id].entry)
    fates = members.filter(id => latest.has(id)).map(id => herd[links[id].entry.id].activity)
    size = entry.head_count(entries.map(entered => entered.id))
    prove entries.map(entered => entered.id).all(id => id < herd.size)
    prove size <= herd.size
    Crossing { members, size, sweeps: sweeps[position], ending: ending(branch, entries, fates) }
  })

  prove branch.beats[..branch.end()] == branch.beats
  prove branch.latest.crushed == branch.beats.sum(beat => beat.sweeps.size)
  proof sweeps_add_up(branch.beats)
  prove crossings.map(crossing => crossing.sweeps) == sweeps
  prove crossings.sum(crossing => crossing.sweeps.size) == sweeps.sum(share => share.size)
  Story { links, crossings }
}

// Returns the earliest of the crossings with the most animals, in the wave if one is given.
pub fn Story.largest(self, wave: Wave? = none) -> Size? {
  @crossings.find_min_by(crossing => {
    began = @links[crossing.members[0]].entry.tick
    is_outside = wave is some(span) and not (span.start <= began < span.end)
    (is_outside, -crossing.size)
  })
}

// Returns the earliest of the crossings with the most sweeps.
pub fn Story.most_swept(self) -> Size? { @crossings.find_min_by(crossing => -crossing.sweeps.size) }

pub fn Story.summary_of_largest(self) -> Summary? {
  crossing = @crossings[try @largest()]
  Summary { size: crossing.size, ending: crossing.ending }
}

fn link_entries(entries: [Entry]) -> List<Link> {
  claim tells(result, entries)

  var links = List<Link>(), latest = Map<AnimalId, LinkId>()
  for id, entry in entries {
    invariant links.size == id
    invariant every at, link in links {
      link.entry == entries[at]
        and names_its_witnesses(link, at, entries)
        and names_its_tipper(link)
    }

    invariant every other, last in latest {
      last < id
        and entries[last].id == other
        and every later in last + 1..id { entries[later].id != other }
    }

    seen = entry.saw.map(other => latest.get(other) else panic("a swimmer must have entered"))
    tipped_by: LinkId? = if entry.needed() == 0 { none } else { seen.sorted()[entry.needed() - 1] }
    if entry.needed() > 0 {
      proof is_nth_smallest(seen, entry.needed() - 1)
    }

    if tipped_by is some(tipper) { links[tipper].followers.push(id) }
    links.push(Link { entry, seen, tipped_by })
    latest[entry.id] = id
  }

  links
}

// Two entries are in one crossing if either saw the other, or they went in together and near each
// other.
fn group(links: [Link]) -> List<List<LinkId>> {
  var roots: List<LinkId> = List.filled_by(links.size, id => id)
  for id, link in links {
    for other in link.seen { join(edit roots, id, other) }
    for other in reverse 0..id {
      if links[other].entry.tick != link.entry.tick { break }
      (here, there) = (link.entry.spot.tile(), links[other].entry.spot.tile())
      if here.is_in_range(there) { join(edit roots, id, other) }
    }
  }

  var groups = Map<LinkId, List<LinkId>>()
  for id in 0..links.size { groups.get_or_insert(root(edit roots, id), []).push(id) }
  groups.values()
}

fn join(edit roots: [LinkId], a: LinkId, b: LinkId) {
  (first, second) = (root(edit roots, a), root(edit roots, b))
  roots[max(first, second)] = min(first, second)
}

fn root(edit roots: [LinkId], id: LinkId) -> LinkId {
  var at = id
  while roots[at] != at {
    roots[at] = roots[roots[at]]
    at = roots[at]
  }

  at
}

// Returns each group's sweeps. A sweep belongs to the group in which its animal last went in.
fn share_out(sweeps: [Sweep], links: [Link], groups: [List<LinkId>]) -> List<List<Sweep>> {
  claim result.size == groups.size and result.sum(share => share.size) == sweeps.size
  claim every sweep: Sweep {
    result.sum(share => share.count_of(sweep)) == sweeps.count_of(sweep)
  }

  var group_of_link: List<Size> = List.filled(links.size, 0)
  for position, members in groups {
    for id in members { group_of_link[id] = position }
  }

  var shares = List.filled(groups.size, List<Sweep>())
  var group_of_animal = Map<AnimalId, Size>(), next = 0
  for at, sweep in sweeps {
    invariant shares.size == groups.size and shares.sum(share => share.size) == at
    invariant every told: Sweep {
      shares.sum(share => share.count_of(told)) == sweeps[..at].count_of(told)
    }

    while next < links.size and links[next].entry.tick < sweep.tick {
      group_of_animal[links[next].entry.id] = group_of_link[next]
      next += 1
    }

    position = group_of_animal.get(sweep.id) else panic("a swimmer must have entered")
    shares[position].push(sweep)
  }

  shares
}

// The last link of each animal. One that was swept back has older links too.
fn latest_links(links: [Link]) -> Set<LinkId> {
  var latest = Map<AnimalId, LinkId>()
  for id, link in links { latest[link.entry.id] = id }
  Set.of(latest.values())
}

fn hardest_to_persuade(entries: [Entry]) -> Holdout {
  hardest = entries.max_by(entry => entry.needed()) else panic("a crossing is never empty")
  Holdout { id: hardest.id, saw: hardest.saw.size, needed: hardest.needed() }
}

// Why a crossing ended. The first of these that holds is the one that's told. `fates` has what each
// animal is doing at the branch's end, for those whose last entry is among `entries`.
fn ending(branch: Branch, entries: [Entry], fates: [Activity]) -> Ending {
  if fates.any(fate => fate is :swimming(_)) { return :still_going }

  across = fates.count(fate => fate is :across)
  if across >= world.goal(branch.latest.herd.size) {
    if branch.latest.is_past_crush_limit() { return :crush(across) }
    return :carried(across, hardest_to_persuade(entries))
  }

  // The rest are judged just after the last animal went in.
  last = entries[entries.size - 1]
  after = branch.world_at(last.tick + 1)
  if after.herd.all(member => member.activity is not :waiting) {
    return :nobody_left(hardest_to_persuade(entries))
  }

  if last.tick >= river.flood_tick - flood_margin { return :flood }

  holdout = nearest_to_following(after, after.herd[last.id]) else return :unseen
  if holdout.saw < holdout.needed { :too_few(holdout) } else { :too_late(holdout) }
}

fn nearest_to_following(world: World, swimmer: Animal) -> Holdout? {
  var nearest: Holdout? = none
  for id, member in world.herd {
    if member.activity is :waiting and world.site.land.can_see(member.tile(), swimmer.tile()) {
      if nearest is some(best) and best.needed - best.saw <= world.shortfall(member) { continue }
      nearest = Holdout { id, saw: world.sightings.at(member.tile()), needed: world.needs(member) }
    }
  }

  nearest
}
