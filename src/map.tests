import ./playing { cells }
import ./samples { rough_river, sample_river }

fn drawn(world: World, viewport: Viewport) -> Text {
  var frame = Frame.new((width(viewport.zoom), height(viewport.zoom)))
  draw(
    edit frame,
    world,
    viewport,
    :true_color,
    _ => false,
    (_, member) => usual_ink(world, member),
  )
  frame.text()
}

fn is_dots(char: Char) -> Bool { blank_braille < Int(char) <= blank_braille + 0xff }

test "the land is drawn where the plan has it" {
  lines = drawn(World.new(sample_river()), Viewport { zoom: 1 }).lines().map(line => copy line)
  expect lines[2] == "▄".repeat(48) + "^".repeat(6) + "▄".repeat(26)
  expect lines[7] == "▀".repeat(48) + "////" + "▀".repeat(28)
  expect lines[9].starts_with("♣".repeat(44))
}

test "there are dots on just the tiles that have animals" {
  var world = World.new(sample_river())
  for _ in 0..each(0, 60) { _ = world.step() }
  zoom: Zoom = each(1, 2)
  var dotted = Set<Tile>()
  for row, line in drawn(world, Viewport { zoom }).lines() {
    for column, char in line.char_list() {
      if is_dots(char) {
        dotted.add(Tile { column: column / (2 * zoom), row: row / zoom })
      }
    }
  }

  shown = world.herd.filter(member => member.spot.y > 0)
  expect dotted == Set.of(shown.map(member => member.tile()))
}

test "a viewport cuts off the top and the left" {
  text = drawn(World.new(sample_river()), Viewport { zoom: 1, left: 48, top: 2 })
  expect text.starts_with("^^^^^^▄")
}

// The replay relies on these two, to show who was seen and from where.
test "an animal's ink shows in its own character, over any of lower rank" {
  world = World.new(sample_river())
  chosen = each(0, 50, 99)
  var frame = Frame.new((80, 18))
  draw(
    edit frame,
    world,
    Viewport { zoom: 1 },
    :true_color,
    _ => false,
    (id, _) => {
      if id == chosen { Ink { color: :red, rank: 1 } } else { Ink { color: :blue } }
    },
  )

  var red = List<(Int, Int)>()
  for row, line in cells(frame) {
    for column, (_, style) in line {
      if style.color == :red { red.push((column, row)) }
    }
  }

  expect red == [(world.herd[chosen].spot.x / 2, world.herd[chosen].spot.y / 4)]
}

test "just the lit tiles have a different background" {
  world = World.new(sample_river())
  lit = Tile { column: 7, row: 4 }
  var dark = Frame.new((80, 18)), bright = Frame.new((80, 18))
  draw(
    edit dark,
    world,
    Viewport { zoom: 1 },
    :true_color,
    _ => false,
    (_, _) => Ink { color: :blue },
  )
  draw(
    edit bright,
    world,
    Viewport { zoom: 1 },
    :true_color,
    tile => tile == lit,
    (_, _) => Ink { color: :blue },
  )
  (before, after) = (cells(dark), cells(bright))
  expect all_tiles.filter(tile => {
    before[tile.row][2 * tile.column].1.background != after[tile.row][2 * tile.column].1.background
  }) == [lit]
}

test "the water is red just where fifteen or more are swimming" {
  var world = World.new(rough_river())
  while world.crushed == 0 { _ = world.step() }
  var frame = Frame.new((80, 18))
  draw(
    edit frame,
    world,
    Viewport { zoom: 1 },
    :true_color,
    _ => false,
    (_, _) => Ink { color: :blue },
  )
  shown = cells(frame)
  red = all_tiles.filter(tile => shown[tile.row][2 * tile.column].1.background == color(jam_shade))
  swimmers = world.herd.filter(member => member.activity is :swimming(_))
  expect red == all_tiles.filter(tile => swimmers.count(member => member.tile() == tile) >= 15)
  expect not red.is_empty()
}
