// One wildebeest, and the rule for how many it has to see before it will follow.
import ./land { Tile }

// A tile is this many dots wide and high, and an animal is drawn as one dot.
pub const dots_per_tile = 4

pub type DotColumn = Int where 0 <= it < land.columns * dots_per_tile
pub type DotRow = Int where 0 <= it < land.rows * dots_per_tile
pub data Spot { x: DotColumn, y: DotRow }

pub const max_hunger = 8

pub type Threshold = Int where 0 <= it <= 999
pub type Hunger = Int where 0 <= it <= max_hunger
pub type Current = Int where 0 <= it <= 99

pub type Temperament = bold | steady | timid

pub type Mood = calm | hesitating | willing

pub type Activity = waiting | swimming(strain: Size) | swept(ticks_to_rejoin: Size) | across

// `band` is the position, in the river's list, of the band that it arrived with.
pub data Animal {
  threshold: Threshold,
  band: Size,
  spot: Spot,
  hunger: Hunger = 0,
  activity: Activity = :waiting,
}

pub fn Spot.tile(self) -> Tile { Tile { column: @x / dots_per_tile, row: @y / dots_per_tile } }

// Returns the spot that's this many dots away, or none if that's off the map.
pub fn Spot.offset(self, right: Int, down: Int) -> Spot? {
  Spot { x: try DotColumn.of(@x + right), y: try DotRow.of(@y + down) }
}

pub fn Animal.tile(self) -> Tile { @spot.tile() }

// How many others an animal has to see crossing before it will enter.
pub fn needed(threshold: Threshold, hunger: Hunger, current: Current) -> Size {
  max(threshold + current - hunger, 0)
}

test needed {
  10, 0, 0 => 10
  10, 3, 5 => 12
  2, 8, 6  => 0
  0, 8, 2  => 0
}

pub table temperament(threshold: Threshold) -> Temperament {
  0..=9   => :bold
  10..=34 => :steady
  else    => :timid
}

// An animal that sees nearly enough goes down to the water, and hesitates there.
pub fn mood(seen: Size, needs: Size) -> Mood {
  if seen >= needs { :willing } else if seen + seen / 4 + 2 >= needs { :hesitating } else { :calm }
}

test mood {
  0, 0   => :willing
  0, 2   => :hesitating
  0, 3   => :calm
  40, 40 => :willing
  40, 41 => :hesitating
  40, 52 => :hesitating
  40, 53 => :calm
}
