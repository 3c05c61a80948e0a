import ./samples { sample_river }

fn drawn(day: World, viewport: Viewport) -> Text {
  var frame = Frame.new((width(viewport.zoom), height(viewport.zoom)))
  draw(edit frame, day, viewport, _ => false, (_, member) => usual_ink(day, member))
  frame.text()
}

fn is_dots(char: Char) -> Bool { blank_braille < Int(char) <= blank_braille + 0xff }

test "the land is drawn where the plan has it" {
  lines = drawn(World.new(sample_river()), Viewport { zoom: 1 }).lines().map(line => copy line)
  expect lines[2] == "▄".repeat(48) + "^".repeat(6) + "▄".repeat(26)
  expect lines[7] == "▀".repeat(48) + "////" + "▀".repeat(28)
  expect lines[9].starts_with("♣".repeat(44))
}

test "there are dots on just the tiles that have animals" {
  var day = World.new(sample_river())
  for _ in 0..each(0, 60) { _ = day.step() }
  zoom: Zoom = each(1, 2)
  var dotted = Set<Tile>()
  for row, line in drawn(day, Viewport { zoom }).lines() {
    for column, char in line.char_list() {
      if is_dots(char) {
        dotted.add(Tile { column: column / (2 * zoom), row: row / zoom })
      }
    }
  }

  shown = day.herd.filter(member => member.spot.y > 0)
  expect dotted == Set.of(shown.map(member => member.tile()))
}

test "a viewport cuts off the top and the left" {
  text = drawn(World.new(sample_river()), Viewport { zoom: 1, left: 48, top: 2 })
  expect text.starts_with("^^^^^^▄")
}
