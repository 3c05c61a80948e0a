// Distances over the land, which animals follow downhill to get around the brush.
import ./land { Land, Terrain, Tile, all_tiles, tile_count }

// A diagonal is half as long again as a side, so that a crowd around a goal is nearly round.
pub const side_length = 2
const diagonal_length = 3

const neighbors = [(0, -1), (0, 1), (-1, 0), (1, 0), (-1, -1), (1, -1), (-1, 1), (1, 1)]

pub type Medium = on_foot | swimming

pub type Route { distances: List<Size?> } where distances.size == tile_count

pub fn Medium.allows(self, terrain: Terrain) -> Bool {
  match self {
    :on_foot => terrain.is_walkable
    :swimming => terrain is :water
  }
}

// Measures from every tile to the nearest of `goals`.
pub fn Route.new(land: Land, medium: Medium, goals: [Tile]) -> Route {
  var distances = List<Size?>.filled(tile_count, none), pending = Deque<(Tile, Size)>()
  for goal in goals { pending.push_back((goal, 0)) }

  while pending.pop_front() is some((tile, distance)) {
    if distances[tile.index()] is some(known) and known <= distance { continue }
    distances[tile.index()] = distance
    for (right, down) in neighbors {
      // A diagonal can't squeeze between two corners.
      is_open = [(right, down), (right, 0), (0, down)].all(((across, along)) => {
        (across, along) == (0, 0)
          or tile.offset(across, along) is some(other) and medium.allows(land.at(other))
      })

      if is_open and tile.offset(right, down) is some(next) {
        length = if right == 0 or down == 0 { side_length } else { diagonal_length }
        pending.push_back((next, distance + length))
      }
    }
  }

  Route { distances }
}

pub fn Route.to_terrain(land: Land, medium: Medium, goal: Terrain) -> Route {
  Route.new(land, medium, all_tiles.filter(tile => land.at(tile) == goal))
}

// Returns none if no goal can be reached from this tile.
pub fn Route.distance(self, tile: Tile) -> Size? { @distances[tile.index()] }

pub fn Route.is_within(self, tile: Tile, tiles: Size) -> Bool {
  @distance(tile) is some(distance) and distance <= tiles * side_length
}
