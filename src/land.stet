// The riverbank: a grid of tiles, what the player has done to them, and what can be seen from
// where.
//
// Row 0 is the far side. The herd crosses upward, and the river flows to the right.

pub const columns = 40
pub const rows = 18
pub const tile_count = columns * rows

// How far an animal can see, in tiles.
pub const sight_range = 9

pub type Column = Int where 0 <= it < columns
pub type Row = Int where 0 <= it < rows
pub data Tile { column: Column, row: Row }

// How fast the river runs in one column at dawn.
pub type Flow = Int where 0 <= it <= 9

// `symbol` stands for the terrain in a river's plan.
pub table Terrain | symbol: u8 | is_walkable: Bool | blocks_sight: Bool | title: Str {
  plain           | '.'        | true              | false              | "Open ground"
  brush           | '#'        | false             | true               | "Brush"
  rock            | 'O'        | false             | true               | "Rock"
  path            | ':'        | true              | false              | "Path"
  grazing         | 'w'        | true              | false              | "Grazing"
  steep_bank      | '='        | true              | false              | "Steep bank"
  slope           | '/'        | true              | false              | "Way down"
  water           | '~'        | false             | false              | "River"
  far_bank        | '_'        | false             | false              | "Steep far bank"
  landing         | '^'        | false             | false              | "Way out"
  far_plain       | ','        | false             | false              | "Far side"
}

pub table Tool | cost: Size {
  open_path    | 1
  ease_bank    | 2
  lay_grazing  | 3
}

// What a tool makes of a terrain, or none if it doesn't work there.
table reshaped(tool: Tool, terrain: Terrain) -> Terrain? {
  :open_path   | :brush      => :path
  :ease_bank   | :steep_bank => :slope
  :ease_bank   | :far_bank   => :landing
  :lay_grazing | :plain      => :grazing
  _            | _           => none
}

pub data Work { tool: Tool, tile: Tile, tick: Size, replaced: Terrain }

// A tool is `too_costly` if taking back this tick's work would pay for it, and `spent_earlier` if
// not.
pub type Refusal =
  | wrong_ground(Tool)
  | too_costly(Tool)
  | spent_earlier(Tool, work_left: Int)
  | nothing_there
  | already_used(tick: Size)

pub fn Tile.index(self) -> Size { @row * columns + @column }

// Returns the tile that's this far away, or none if that's off the map.
pub fn Tile.offset(self, right: Int, down: Int) -> Tile? {
  Tile { column: try Column.of(@column + right), row: try Row.of(@row + down) }
}

pub fn Tile.is_in_range(self, other: Tile) -> Bool {
  (right, down) = (other.column - @column, other.row - @row)
  right * right + down * down <= sight_range * sight_range
}

pub const all_tiles: List<Tile> =
  List.filled_by(tile_count, index => Tile { column: index % columns, row: index / columns })

pub type Land {
  terrain: List<Terrain>,
  flows: List<Flow>,
  pub readonly budget: Size,
  pub readonly works: List<Work> = [],
} where terrain.size == tile_count and flows.size == columns
  claim @works.sum(work => work.tool.cost) <= @budget

// `plan` has a line of digits, which are the flows, and then a line of symbols for each row.
pub fn Land.new(plan: Str, budget: Size) -> Land {
  claim result.budget == budget and result.works.is_empty()

  lines = plan.lines()
  if lines.size != rows + 1 or lines.any(line => line.size != columns) {
    panic("a plan is the wrong size")
  }

  flows = lines[0].bytes.map(digit => Flow(digit - '0'))
  terrain = all_tiles.map(tile => {
    symbol = lines[tile.row + 1][tile.column]
    Terrain.all.first_where(kind => kind.symbol == symbol) else panic("a plan has a stray symbol")
  })

  Land { terrain, flows, budget }
}

pub fn Land.at(self, tile: Tile) -> Terrain { @terrain[tile.index()] }

pub fn Land.flow(self, column: Column) -> Flow { @flows[column] }

pub fn Land.work_left(self) -> Int {
  claim 0 <= result <= @budget
  claim result + @works.sum(work => work.tool.cost) == @budget

  @budget - @works.sum(work => work.tool.cost)
}

// The player can have this work done: it suits the ground, and there's enough work left.
pub spec fn Land.allows(self, tool: Tool, tile: Tile) -> Bool {
  tool.cost <= @work_left() and match tool {
    :open_path => @at(tile) is :brush
    :ease_bank => @at(tile) is :steep_bank | :far_bank
    :lay_grazing => @at(tile) is :plain
  }
}

// The work on this tile, if it was done at this tick.
pub spec fn Land.undoable(self, tile: Tile, tick: Size) -> Work? {
  work = try @works.first_where(done => done.tile == tile)
  if work.tick == tick { work } else { none }
}

spec fn Land.differs_only_at(self, other: Land, changed: Tile) -> Bool {
  @flows == other.flows and every tile: Tile { tile == changed or @at(tile) == other.at(tile) }
}

// This is `before`, with just that work done, paid for and noted.
pub spec fn Land.is_shaped(self, before: Land, tool: Tool, tile: Tile, tick: Size) -> Bool {
  @work_left() == before.work_left() - tool.cost
    and @works == before.works + [Work { tool, tile, tick, replaced: before.at(tile) }]
    and @differs_only_at(before, tile)
    and (before.at(tile), @at(tile)) is (:brush, :path)
      | (:steep_bank, :slope)
      | (:far_bank, :landing)
      | (:plain, :grazing)
}

// This is `before`, without that one work. Its cost comes back only as its ground does.
pub spec fn Land.is_restored(self, before: Land, work: Work) -> Bool {
  @work_left() == before.work_left() + work.tool.cost
    and @at(work.tile) == work.replaced
    and @differs_only_at(before, work.tile)
    and before.works.find(work) is some(at)
    and @works == before.works[..at] + before.works[at + 1..]
}

pub fn Land.shape(edit self, tool: Tool, tile: Tile, tick: Size) {
  claim @budget == old @budget
  claim succeeds == (old self).allows(tool, tile)
  claim if fails { identical(self, old self) }
  claim if succeeds { @is_shaped(old self, tool, tile, tick) }

  replaced = @at(tile)
  terrain = reshaped(tool, replaced) else fail Refusal.wrong_ground(tool)
  if tool.cost > @work_left() {
    refund = @works.filter(work => work.tick == tick).sum(work => work.tool.cost)
    if tool.cost > @work_left() + refund { fail Refusal.spent_earlier(tool, @work_left()) }
    fail Refusal.too_costly(tool)
  }

  @terrain[tile.index()] = terrain
  @works.push(Work { tool, tile, tick, replaced })
}

// Work can only be taken back at the tick when it was done. Any later, the herd has had the use of
// it, and brush could close over an animal.
pub fn Land.take_back(edit self, tile: Tile, tick: Size) {
  claim @budget == old @budget
  claim if fails { identical(self, old self) }
  claim succeeds == ((old self).undoable(tile, tick) is not none)
  claim if (old self).undoable(tile, tick) is some(work) { @is_restored(old self, work) }

  position = @works.find_where(work => work.tile == tile) else fail Refusal.nothing_there
  if @works[position].tick != tick { fail Refusal.already_used(@works[position].tick) }
  @terrain[tile.index()] = @works[position].replaced
  @works.remove(position)
}

// A line goes `length` along and `rise` sideways. Of the tiles that are `along` from its start, it
// crosses the one within half a tile of it, or the later of two.
spec fn crosses(length: Int, rise: Int, along: Int, sideways: Int) -> Bool {
  0 < along < length and -length < 2 * (sideways * length - rise * along) <= length
}

// `tile` is the one that's so many steps along the straight line from `viewer` to `target`.
spec fn is_on_line(tile: Tile, step: Int, viewer: Tile, target: Tile) -> Bool {
  (right, down) = (target.column - viewer.column, target.row - viewer.row)
  steps = max(right.abs(), down.abs())
  crosses(steps, right, step, tile.column - viewer.column)
    and crosses(steps, down, step, tile.row - viewer.row)
}

spec fn Land.is_clear(self, step: Int, viewer: Tile, target: Tile) -> Bool {
  every tile: Tile {
    if is_on_line(tile, step, viewer, target) { @at(tile) is not :brush | :rock }
  }
}

// True if `target` is in range, with no brush or rock on the straight line to it.
pub fn Land.can_see(self, viewer: Tile, target: Tile) -> Bool {
  claim result
    == ((target.column - viewer.column).power(2) + (target.row - viewer.row).power(2) <= 9 * 9
      and every step in 1..9 { @is_clear(step, viewer, target) })

  if not viewer.is_in_range(target) { return false }
  (right, down) = (target.column - viewer.column, target.row - viewer.row)
  steps = max(right.abs(), down.abs())
  prove steps <= 9
  for step in 1..steps {
    invariant every earlier in 1..step { @is_clear(earlier, viewer, target) }

    between = Tile {
      column: viewer.column + nearest(right * step, steps),
      row: viewer.row + nearest(down * step, steps),
    }

    prove is_on_line(between, step, viewer, target)
    prove every tile: Tile {
      if is_on_line(tile, step, viewer, target) { tile == between }
    } by {
      cases steps
    }

    if @at(between).blocks_sight { return false }
  }

  true
}

// Divides, and rounds a half upward whatever the sign, so that a line is the same from both ends.
fn nearest(dividend: Int, divisor: Int) -> Int { (2 * dividend + divisor).floor_div(2 * divisor) }
