// Why `Sightings`, which counts the swimmers on each tile, agrees with counting them one by one.
part of entry

spec fn swimmers_on(index: Int, herd: [Animal]) -> Int {
  herd.count(member => member.activity is :swimming(_) and member.tile().index() == index)
}

spec fn seen_on(target: Tile, viewer: Tile, herd: [Animal], ground: Land) -> Int {
  if ground.can_see(viewer, target) { swimmers_on(target.index(), herd) } else { 0 }
}

proof fn tiles_are_in_order() {
  claim all_tiles.size == tile_count
  claim every index in 0..tile_count { all_tiles[index].index() == index }
}

// Counting tile by tile gives the same as counting animal by animal.
proof fn tiles_add_up(viewer: Tile, herd: [Animal], ground: Land) {
  claim all_tiles.sum(target => seen_on(target, viewer, herd, ground))
    == count_seen(viewer, herd, ground)

  tiles_are_in_order()
  if herd.last() is some(last) {
    rest = herd[..herd.size - 1]
    tiles_add_up(viewer, rest, ground)

    // The last animal adds to its own tile's term, and to no other.
    prove all_tiles[last.tile().index()] == last.tile()
    sum_differs_at(
      all_tiles,
      last.tile().index(),
      target => seen_on(target, viewer, herd, ground),
      target => seen_on(target, viewer, rest, ground),
    )
  }
}

spec fn seen_among(targets: [Tile], swimmers: [Int], viewer: Tile, ground: Land) -> Int {
  targets.sum(target => if ground.can_see(viewer, target) {
    swimmers.get(target.index()) else 0
  } else {
    0
  })
}

// Tiles with no swimmers can be left out.
proof fn busy_tiles_add_up(swimmers: [Int], viewer: Tile, herd: [Animal], ground: Land) {
  require swimmers.size == tile_count
  require every index in 0..tile_count { swimmers[index] == swimmers_on(index, herd) }

  claim seen_among(all_tiles.filter(tile => swimmers[tile.index()] > 0), swimmers, viewer, ground)
    == count_seen(viewer, herd, ground)

  tiles_add_up(viewer, herd, ground)
  filter_sum(
    all_tiles,
    tile => swimmers[tile.index()] > 0,
    target => if ground.can_see(viewer, target) { swimmers.get(target.index()) else 0 } else { 0 },
  )
  sum_same(
    all_tiles,
    target => if swimmers[target.index()] > 0 {
      if ground.can_see(viewer, target) { swimmers.get(target.index()) else 0 } else { 0 }
    } else {
      0
    },
    target => seen_on(target, viewer, herd, ground),
  )
}
