// The record of a day at one river. It can be rewound, and changing the land in its past starts a
// new branch.
import ./animal { Animal }
import ./entry { Entry }
import ./land { Tile, Tool }
import ./river { River }
import ./world { Events, Sweep, World }

// A whole world is kept this often, and after each change to the land. The rest are run again.
const ticks_per_keyframe = 25

// One step of the world: who went in, who was swept out of a jam, and how many were then in the
// water.
pub data Beat { entries: List<Entry>, sweeps: List<Sweep>, swimming: Size }

// All who went in between two ticks at which nobody was swimming. `size` counts each animal once.
pub data Wave { start: Size, end: Size, size: Size }

pub data Fork { parent: Size, tick: Size }

// One way that the day went, from dawn to `latest`. `beats` has a step for each tick before that.
//
// `film` is the world as it was at each tick when the day was first run, with any work done during
// that tick. It's only for the proofs, and takes no memory.
pub type Branch {
  pub readonly fork: Fork?,
  pub readonly beats: List<Frozen<Beat>>,
  pub readonly latest: Frozen<World>,
  keyframes: List<Frozen<World>>,
  film: ProofOnly<List<World>>,
}
  claim @beats.size == @latest.tick and @film.size == @latest.tick + 1
  claim @film[@latest.tick] == @latest.value
  claim every tick, world in @film { world.tick == tick and world.herd.size == @latest.herd.size }
  claim every world in @film { world.river == @latest.river }
  claim are_keyframes_of(@keyframes, @film)
  claim every tick, beat in @beats { is_record_of(beat, @film[tick], @film[tick + 1].herd) }
  claim every beat in @beats {
    every entered in beat.entries { entered.id < @latest.herd.size }
  }

  // The crush count is the number of sweeps on record, at every tick.
  claim every tick, world in @film {
    world.crushed == @beats[..tick].sum(beat => beat.sweeps.size)
  }

// The beat has one true entry for each animal that went into the water, and no others, and the same
// goes for its sweeps.
spec fn is_record_of(beat: Beat, before: World, after: [Animal]) -> Bool {
  opaque

  after.size == before.herd.size
    and beat.swimming == after.count(member => member.activity is :swimming(_))
    and world.are_sweeps_of(beat.sweeps, before, after)
    and entry.take_turns(beat.entries)
    and (every entered in beat.entries {
      entry.is_justified(entered, before.herd, before.site.land, before.tick)
    })
    and (every id, member in before.herd {
      beat.entries.any(entered => entered.id == id)
        == (member.activity is not :swimming(_) and after[id].activity is :swimming(_))
    })
}

// This origin, once the branch at `forgotten` has gone. `its_fork` is that branch's own. A child of
// it has the past of its grandparent until the earlier of the two forks.
fn Fork.without(self, forgotten: Size, its_fork: Fork?) -> Fork? {
  if @parent < forgotten { return self }
  if @parent > forgotten { return Fork { parent: @parent - 1, tick: @tick } }
  above = try its_fork
  Fork { parent: above.parent, tick: min(@tick, above.tick) }
}

// The world one tick later. It's optional so that a claim needn't show that a step returns.
fn stepped(world: World) -> World? {
  var next = world
  _ = next.step()
  next
}

// The keyframes are worlds of the film, in order, and each other world is a step from the last.
spec fn are_keyframes_of(keyframes: [Frozen<World>], film: [World]) -> Bool {
  (every kept in keyframes { kept.tick < film.size and film[kept.tick] == kept.value })
    and (every later in 0..keyframes.size {
      every earlier in 0..later { keyframes[earlier].tick < keyframes[later].tick }
    })
    and (every tick in 1..film.size {
      stepped(film[tick - 1]) == film[tick] or any kept in keyframes { kept.tick == tick }
    })
}

pub fn Branch.end(self) -> Size { @latest.tick }

// The world at this tick, with any work that was done during it.
pub fn Branch.world_at(self, tick: Size) -> Frozen<World> {
  require tick <= @end()

  // Rewinding shows what really happened.
  claim result.value == @film[tick]

  if tick == @end() { return @latest }
  keyframe = @keyframes.last_where(kept => kept.tick <= tick) else panic("dawn is always kept")
  var replayed: World = keyframe

  // Work always leaves a keyframe, so there's none to redo between this one and `tick`.
  prove every kept in @keyframes { kept.tick <= keyframe.tick or kept.tick > tick }
  while replayed.tick < tick {
    invariant keyframe.tick <= replayed.tick <= tick and replayed == @film[replayed.tick]

    _ = replayed.step()
  }

  Frozen.of(replayed)
}

// If the water has emptied by this tick, returns those who went in since it was last empty.
fn Branch.last_wave(self, tick: Size) -> Wave? {
  require tick <= @beats.size

  claim if result is some(wave) { wave.size <= @latest.herd.size }

  past = @beats[..tick]
  last = try past.find_last_where(beat => beat.swimming > 0)
  if last == tick - 1 { return none }
  first = past[..last].find_last_where(beat => beat.swimming == 0) else 0
  ids = past[first..].flat_map(beat => beat.entries.map(entered => entered.id))
  prove ids.all(id => id < @latest.herd.size)
  Wave { start: first, end: tick, size: entry.head_count(ids) }
}

// All of `earlier` is still here, though the day may have run on.
spec fn Branch.carries_on(self, earlier: Branch) -> Bool {
  @fork == earlier.fork and earlier.film.is_prefix_of(@film) and earlier.beats.is_prefix_of(@beats)
}

spec fn Branch.shares_past_with(self, other: Branch, tick: Int) -> Bool {
  0 <= tick <= min(@end(), other.end())
    and @film[..tick] == other.film[..tick]
    and @beats[..tick] == other.beats[..tick]
}

// The branch that this one names as its parent is among these, had the same past, and went on.
spec fn Branch.has_true_origin(self, earlier: [Frozen<Branch>]) -> Bool {
  fork = @fork else return true
  earlier.get(fork.parent) is some(parent)
    and fork.tick < parent.end()
    and @shares_past_with(parent, fork.tick)
}

// Runs the day on to this tick, or until it's over.
fn Branch.run_to(edit self, tick: Size) {
  claim @carries_on(old self)
  claim @end() == max(tick, (old self).end()) or (@end() < tick and @latest.is_over())

  var world: World = @latest
  while world.tick < tick and not world.is_over() {
    invariant @beats.size == world.tick
      and @film.size == world.tick + 1
      and @film[world.tick] == world

    spec before = world
    Events { entries, sweeps } = world.step()
    prove stepped(before) == world
    @film = proof_only(@film + [world])
    @beats.push(Frozen.of(Beat { entries, sweeps, swimming: world.swimmer_count() }))
    prove is_record_of(@beats[before.tick], before, world.herd)
    if world.tick % ticks_per_keyframe == 0 { @keyframes.push(Frozen.of(world)) }
  }

  @latest = Frozen.of(world)
}

// A branch with the same past as this one, which ends at `changed`.
fn Branch.ending_at(self, changed: Frozen<World>, fork: Fork?) -> Branch {
  proved require changed.tick <= @end() and changed.differs_only_in_land(@film[changed.tick])

  claim result.shares_past_with(self, changed.tick)
  claim result.latest == changed and result.fork == fork

  Branch {
    fork,
    beats: @beats[..changed.tick],
    latest: changed,
    keyframes: @keyframes.filter(kept => kept.tick < changed.tick) + [changed],
    film: proof_only(@film[..changed.tick] + [changed.value]),
  }
}

pub type DayIsOver {}

// `now` is the moment that's being looked at, on the branch at `position`.
pub type History {
  pub readonly branches: List<Frozen<Branch>>,
  pub readonly position: Size,
  pub readonly now: Frozen<World>,
} where position < branches.size
  claim @branches[@position].film.get(@now.tick) == @now.value
  claim every branch in @branches { branch.latest.river == @now.river }

pub fn History.new(source: River) -> History {
  claim result.now.tick == 0 and result.now.river.value == source and result.branches.size == 1

  dawn = Frozen.of(World.new(source))
  first = Branch {
    fork: none,
    beats: [],
    latest: dawn,
    keyframes: [dawn],
    film: proof_only([dawn.value]),
  }

  History { branches: [Frozen.of(first)], position: 0, now: dawn }
}

pub fn History.branch(self) -> Frozen<Branch> { @branches[@position] }

pub fn History.is_rewound(self) -> Bool { @now.tick < @branch().end() }

// The wave that has just stopped, if nobody is swimming and the day isn't over.
pub fn History.stopped_wave(self) -> Wave? {
  if @now.is_over() { none } else { @branch().last_wave(@now.tick) }
}

spec fn History.has_same_branches_but(self, other: History, position: Int) -> Bool {
  @branches.size == other.branches.size
    and every at, branch in @branches { at == position or identical(branch, other.branches[at]) }
}

// What a change to the land does to the branches. In the past it adds one, and leaves all the rest
// alone. At the end of a branch it changes only that last moment. Either way the past is the same.
spec fn History.keeps_every_branch(self, before: History) -> Bool {
  tick = before.now.tick
  @branch().shares_past_with(before.branch(), tick)
    and @branch().end() == tick
    and if before.is_rewound() {
      identical(@branches, before.branches + [@branch()])
        and @position == before.branches.size
        and @branch().fork == Fork { parent: before.position, tick }
    } else {
      @position == before.position
        and @branch().fork == before.branch().fork
        and @has_same_branches_but(before, @position)
    }
}

// Goes to this tick, or to the end of the day if that comes first.
pub fn History.seek(edit self, tick: Size) {
  claim @now.river == (old @now).river
  claim @now.tick == tick or (@now.tick < tick and @now.is_over())
  claim @position == old @position and @has_same_branches_but(old self, @position)
  claim @branch().carries_on((old self).branch())

  if tick > @branch().end() {
    @branches[@position].edit_value(branch => branch.run_to(tick))
  }

  @now = @branch().world_at(min(tick, @branch().end()))
}

pub fn History.switch_to(edit self, position: Size) {
  require position < @branches.size

  claim identical(@branches, old @branches) and @position == position

  (@position, @now) = (position, @branches[position].latest)
}

spec fn History.has_true_origins(self) -> Bool {
  every at, branch in @branches { branch.has_true_origin(@branches[..at]) }
}

// Removes one branch. If it was being looked at, `now` goes to the end of the one that takes its
// place, or else of the last.
pub fn History.forget(edit self, forgotten: Size) {
  require forgotten < @branches.size, @branches.size > 1

  // Just that branch goes. The others keep their order, and every moment and record of their days.
  claim @branches.size == (old @branches).size - 1
  claim every at, branch in @branches {
    was = (old @branches)[if at < forgotten { at } else { at + 1 }]
    branch.film == was.film and branch.beats == was.beats
  }

  claim if old @position == forgotten {
    @position == min(forgotten, @branches.size - 1) and @now == @branch().latest
  } else {
    @now == old @now
      and old @position == if @position < forgotten { @position } else { @position + 1 }
  }

  // No branch is left saying that it's from one whose past it never had.
  claim if (old self).has_true_origins() { @has_true_origins() }

  var kept = @branches
  gone = kept.remove(forgotten)
  for edit branch in kept[forgotten..] {
    branch.edit_value(later => { later.fork = later.fork?.without(forgotten, gone.fork) })
  }

  position = if @position > forgotten { @position - 1 } else { min(@position, kept.size - 1) }
  now = if @position == forgotten { kept[position].latest } else { @now }
  self = History { branches: kept, position, now }
}

pub fn History.shape(edit self, tool: Tool, tile: Tile) {
  claim succeeds == (not (old @now).is_over() and (old @now).site.land.allows(tool, tile))
  claim if succeeds { @keeps_every_branch(old self) } else { identical(self, old self) }
  claim if succeeds {
    @now.site.land.is_shaped((old @now).site.land, tool, tile, @now.tick)
  }

  claim @now.differs_only_in_land(old @now)

  if @now.is_over() { fail DayIsOver {} }
  var changed: World = @now
  changed.shape(tool, tile)
  @record(Frozen.of(changed))
}

pub fn History.take_back(edit self, tile: Tile) {
  spec undone = (old @now).site.land.undoable(tile, (old @now).tick)
  claim succeeds == (not (old @now).is_over() and undone is not none)
  claim if succeeds and undone is some(work) {
    @now.site.land.is_restored((old @now).site.land, work)
  }

  claim @now.differs_only_in_land(old @now)
  claim if succeeds { @keeps_every_branch(old self) } else { identical(self, old self) }

  if @now.is_over() { fail DayIsOver {} }
  var changed: World = @now
  changed.take_back(tile)
  @record(Frozen.of(changed))
}

// Starts a branch at the moment that's being looked at, with no change to the land. `fork` is where
// it says that it came from.
pub fn History.branch_off(edit self, fork: Fork?) {
  claim identical(@branches, old @branches + [@branch()]) and @position == (old @branches).size
  claim @branch().shares_past_with((old self).branch(), @now.tick) and @branch().end() == @now.tick
  claim @branch().fork == fork and @now == old @now

  @branches.push(Frozen.of(@branch().ending_at(@now, fork)))
  @position = @branches.size - 1
}

// Makes `changed` the end of this branch, or of a new one if this one has already gone further.
fn History.record(edit self, changed: Frozen<World>) {
  proved require changed.differs_only_in_land(@now)

  claim @keeps_every_branch(old self) and @now == changed

  if @is_rewound() { @branch_off(Fork { parent: @position, tick: changed.tick }) }
  @branches[@position] = Frozen.of(@branch().ending_at(changed, @branch().fork))
  @now = changed
}
