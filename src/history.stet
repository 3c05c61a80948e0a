// The record of a day at one river. It can be rewound, and changing the land in its past starts a
// new branch.
import ./entry { Entry }
import ./land { Tile, Tool }
import ./river { River }
import ./world { World }

// A whole world is kept this often, and after each change to the land. The rest are run again.
const ticks_per_keyframe = 25

// One step of the world: who went in, and how many were then in the water.
pub data Beat { entries: List<Entry>, swimming: Size }

pub data Fork { parent: Size, tick: Size }

// One way that the day went, from dawn to `latest`. `beats` has a step for each tick before that.
pub type Branch {
  pub readonly fork: Fork?,
  pub readonly beats: List<Frozen<Beat>>,
  pub readonly latest: Frozen<World>,
  keyframes: List<Frozen<World>>,
}

pub fn Branch.end(self) -> Size { @latest.tick }

// The world at this tick, with any work that was done during it.
pub fn Branch.world_at(self, tick: Size) -> Frozen<World> {
  require tick <= @end()

  if tick == @end() { return @latest }
  keyframe = @keyframes.last_where(kept => kept.tick <= tick) else panic("dawn is always kept")
  var replayed: World = keyframe
  while replayed.tick < tick { _ = replayed.step() }
  Frozen.of(replayed)
}

// If the water has emptied by this tick, returns how many went in since it was last empty.
pub fn Branch.last_wave(self, tick: Size) -> Size? {
  require tick <= @beats.size

  past = @beats[..tick]
  last = try past.find_last_where(beat => beat.swimming > 0)
  if last == tick - 1 { return none }
  first = past[..last].find_last_where(beat => beat.swimming == 0) else 0
  past[first..].sum(beat => beat.entries.size)
}

// Runs the day on to this tick, or until it's over.
fn Branch.run_to(edit self, tick: Size) {
  var day: World = @latest
  while day.tick < tick and not day.is_over() {
    entries = day.step()
    @beats.push(Frozen.of(Beat { entries, swimming: day.swimmer_count() }))
    if day.tick % ticks_per_keyframe == 0 { @keyframes.push(Frozen.of(day)) }
  }

  @latest = Frozen.of(day)
}

// A branch with the same past as this one, which ends at `changed`.
fn Branch.ending_at(self, changed: Frozen<World>, fork: Fork?) -> Branch {
  Branch {
    fork,
    beats: @beats[..changed.tick],
    latest: changed,
    keyframes: @keyframes.filter(kept => kept.tick < changed.tick) + [changed],
  }
}

pub type DayIsOver {}

// `now` is the moment that's being looked at, on the branch at `position`.
pub type History {
  pub readonly branches: List<Frozen<Branch>>,
  pub readonly position: Size,
  pub readonly now: Frozen<World>,
} where position < branches.size

pub fn History.new(source: River) -> History {
  dawn = Frozen.of(World.new(source))
  first = Branch { fork: none, beats: [], latest: dawn, keyframes: [dawn] }
  History { branches: [Frozen.of(first)], position: 0, now: dawn }
}

pub fn History.branch(self) -> Frozen<Branch> { @branches[@position] }

pub fn History.is_rewound(self) -> Bool { @now.tick < @branch().end() }

// Goes to this tick, or to the end of the day if that comes first.
pub fn History.seek(edit self, tick: Size) {
  if tick > @branch().end() {
    @branches[@position].edit_value(branch => branch.run_to(tick))
  }

  @now = @branch().world_at(min(tick, @branch().end()))
}

pub fn History.switch_to(edit self, position: Size) {
  require position < @branches.size

  @position = position
  @now = @branch().latest
}

pub fn History.shape(edit self, tool: Tool, tile: Tile) {
  if @now.is_over() { fail DayIsOver {} }
  var changed: World = @now
  changed.shape(tool, tile)
  @record(Frozen.of(changed))
}

pub fn History.take_back(edit self, tile: Tile) {
  if @now.is_over() { fail DayIsOver {} }
  var changed: World = @now
  changed.take_back(tile)
  @record(Frozen.of(changed))
}

fn History.record(edit self, changed: Frozen<World>) {
  if @is_rewound() {
    fork = Fork { parent: @position, tick: changed.tick }
    @branches.push(Frozen.of(@branch().ending_at(changed, fork)))
    @position = @branches.size - 1
  } else {
    @branches[@position] = Frozen.of(@branch().ending_at(changed, @branch().fork))
  }

  @now = changed
}
