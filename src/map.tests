import ./playing { cells }
import ./samples { rough_river, sample_river }

fn usual_picture(world: World, viewport: Viewport = Viewport { zoom: 1 }) -> Picture {
  Picture.new(world, viewport, (_, member) => usual_ink(world, member))
}

fn drawn(picture: Picture) -> Frame {
  var frame = Frame.new((width(picture.viewport.zoom), height(picture.viewport.zoom)))
  picture.draw(edit frame)
  frame
}

// The background of each tile, in the order of `all_tiles`.
fn backgrounds(picture: Picture) -> List<Color> {
  shown = cells(drawn(picture))
  all_tiles.map(tile => shown[tile.row][2 * tile.column].1.background)
}

fn is_dots(char: Char) -> Bool { blank_braille < Int(char) <= blank_braille + 0xff }

test "the land is drawn where the plan has it" {
  lines = drawn(usual_picture(World.new(sample_river()))).text().lines().map(line => copy line)
  expect lines[2] == "▄".repeat(48) + "^".repeat(6) + "▄".repeat(26)
  expect lines[7] == "▀".repeat(48) + "////" + "▀".repeat(28)
  expect lines[9].starts_with("♣".repeat(44))
}

test "there are dots on just the tiles that have animals" {
  var world = World.new(sample_river())
  for _ in 0..each(0, 60) { _ = world.step() }
  zoom: Zoom = each(1, 2)
  var dotted = Set<Tile>()
  for row, line in drawn(usual_picture(world, Viewport { zoom })).text().lines() {
    for column, char in line.char_list() {
      if is_dots(char) {
        dotted.add(Tile { column: column / (2 * zoom), row: row / zoom })
      }
    }
  }

  shown = world.herd.filter(member => member.spot.y > 0)
  expect dotted == Set.of(shown.map(member => member.tile()))
}

test "a viewport cuts off the left" {
  text = drawn(usual_picture(World.new(sample_river()), Viewport { zoom: 1, left: 48 })).text()
  expect text.lines()[2].starts_with("^^^^^^▄")
}

// The replay relies on these two, to show who was seen and from where.
test "an animal's ink shows in its own character, over any of lower rank" {
  world = World.new(sample_river())
  chosen = each(0, 50, 99)
  picture = Picture.new(world, Viewport { zoom: 1 }, (id, _) => {
    if id == chosen { Ink { color: :red, rank: 1 } } else { Ink { color: :blue } }
  })

  var red = List<(Int, Int)>()
  for row, line in cells(drawn(picture)) {
    for column, (_, style) in line {
      if style.color == :red { red.push((column, row)) }
    }
  }

  expect red == [(world.herd[chosen].spot.x / 2, world.herd[chosen].spot.y / 4)]
}

test "just the lit tiles have a different background" {
  world = World.new(sample_river())
  lit = Tile { column: 7, row: 4 }
  var picture = usual_picture(world)
  before = backgrounds(picture)
  picture.light(:true_color, tile => tile == lit)
  after = backgrounds(picture)
  expect all_tiles.filter(tile => before[tile.index()] != after[tile.index()]) == [lit]
}

test "the water is red just where fifteen or more are swimming" {
  var world = World.new(rough_river())
  while world.crushed == 0 { _ = world.step() }
  shown = backgrounds(usual_picture(world))
  red = all_tiles.filter(tile => shown[tile.index()] == :rgb(130, 25, 35))
  swimmers = world.herd.filter(member => member.activity is :swimming(_))
  expect red == all_tiles.filter(tile => swimmers.count(member => member.tile() == tile) >= 15)
  expect not red.is_empty()
}
