// Draws the herd on the scenery. Each animal is one dot of a Braille character.
import colors { ColorSupport }
import extra/tui { Color, Frame, Style }
import ./animal { Animal, dots_per_tile }
import ./entry { AnimalId }
import ./land { Tile, all_tiles }
import ./palette
import ./scenery { Paint }
import ./swimming { Jams }
import ./world { World }

// At a zoom of 1, a tile is two characters wide and one high.
pub type Zoom = Int where 1 <= it <= 2

// An animal's color. A character has only one, so it shows the ink with the highest `rank`.
pub data Ink { color: Color, rank: Int = 0 }

// `left` is how many characters of the whole map are cut off.
pub data Viewport { zoom: Zoom, left: Int = 0 }

// The animals in one character. `ink` is none if there aren't any.
data Cell { dots: u8 = 0, ink: Ink? = none }

// A Braille character's bit for each of its dots, by row and then column.
const dot_bits: [[u8; 2]; 4] = [[0x01, 0x08], [0x02, 0x10], [0x04, 0x20], [0x40, 0x80]]
const blank_braille = 0x2800

pub fn width(zoom: Zoom) -> Size { land.columns * 2 * zoom }

pub fn height(zoom: Zoom) -> Size { land.rows * zoom }

// The color that says what an animal is doing, or else how bold it is.
pub fn usual_ink(world: World, member: Animal) -> Ink {
  match member.activity {
    :waiting if world.is_hesitating(member) => Ink { color: palette.hesitating }
    :waiting => Ink { color: palette.of_temperament(animal.temperament(member.threshold)) }
    :swimming(_) => Ink { color: palette.swimming }
    :swept(_) => Ink { color: palette.swept, rank: 1 }
    :across => Ink { color: palette.across }
  }
}

// A world that's ready to be drawn. It has a paint for each tile, and a cell for each character.
pub type Picture { world: read World, viewport: Viewport, paints: List<Paint>, cells: List<Cell> }

pub fn Picture.new(
  world: World,
  viewport: Viewport,
  ink_of: fn(AnimalId, Animal) -> Ink,
) -> Picture {
  jams = Jams.new(world.herd)
  paints = all_tiles.map(tile => Paint.new(world, tile, jams))
  Picture { world, viewport, paints, cells: plot_herd(world, viewport.zoom, ink_of) }
}

pub fn Picture.light(edit self, support: ColorSupport, is_lit: fn(Tile) -> Bool) {
  for tile in all_tiles {
    if is_lit(tile) { @paints[tile.index()].light(support) }
  }
}

pub fn Picture.draw(self, edit frame: Frame) {
  for row in 0..height(@viewport.zoom) {
    for column in 0..width(@viewport.zoom) {
      (glyph, style) = @character_at(column, row)
      frame.put(column - @viewport.left, row, "{glyph}", style)
    }
  }
}

// Animals take the place of the ground's glyph and its color, and keep its background.
fn Picture.character_at(self, column: Size, row: Size) -> (Char, Style) {
  zoom = @viewport.zoom
  tile = Tile { column: column / (2 * zoom), row: row / zoom }
  (cell, style) = (@cells[row * width(zoom) + column], @paints[tile.index()].style)
  ink = cell.ink else return (scenery.glyph(@world, tile, column, row, zoom), style)
  (braille(cell.dots), Style { ..style, color: ink.color })
}

// Puts brackets on either side of a tile, so that the tile itself can still be seen.
pub fn Picture.draw_cursor(self, edit frame: Frame, tile: Tile) {
  zoom = @viewport.zoom
  left = tile.column * 2 * zoom - @viewport.left
  style = Style { color: :black, background: palette.accent, bold: true }
  for row in tile.row * zoom..(tile.row + 1) * zoom {
    frame.put(left - 1, row, "[", style)
    frame.put(left + 2 * zoom, row, "]", style)
  }
}

fn plot_herd(world: World, zoom: Zoom, ink_of: fn(AnimalId, Animal) -> Ink) -> List<Cell> {
  var cells = List.filled(width(zoom) * height(zoom), Cell {})
  for id, member in world.herd {
    if has_left_the_map(member) { continue }

    // Zoomed in, animals that share a spot are spread over its dots.
    (x, y) = (member.spot.x * zoom + id % zoom, member.spot.y * zoom + id / zoom % zoom)
    edit cell = cells[y / 4 * width(zoom) + x / 2]
    cell.dots |= dot_bits[y % 4][x % 2]
    ink = ink_of(id, member)
    if cell.ink is not some(top) or ink.rank >= top.rank { cell.ink = ink }
  }

  cells
}

fn has_left_the_map(member: Animal) -> Bool {
  match member.activity {
    :across => member.spot.y == 0
    :swept(_) => member.spot.x >= (land.columns - 1) * dots_per_tile
    :waiting | :swimming(_) => false
  }
}

fn braille(dots: u8) -> Char {
  Char.of(blank_braille + u32(dots)) else panic("it's in the block")
}
