// Draws the land and the herd. Each animal is one dot of a Braille character.
import colors { ColorSupport }
import extra/tui { Color, Frame, Style }
import ./animal { Animal, dots_per_tile }
import ./entry { AnimalId }
import ./land { Terrain, Tile, all_tiles }
import ./palette
import ./river
import ./swimming { Jams }
import ./world { World }

// At a zoom of 1, a tile is two characters wide and one high.
pub type Zoom = Int where 1 <= it <= 2

// A character has only one color, so it shows the ink with the highest `rank`.
pub data Ink { color: Color, rank: Int = 0 }

// `left` and `top` are the characters of the whole map that are cut off.
pub data Viewport { zoom: Zoom, left: Int = 0, top: Int = 0 }

type Shade = (u8, u8, u8)
data Look { glyphs: Str, ink: Shade, ground: Shade }
data Cell { dots: u8 = 0, ink: Ink? = none }

// A Braille character's bit for each of its dots, by row and then column.
const dot_bits: [[u8; 2]; 4] = [[0x01, 0x08], [0x02, 0x10], [0x04, 0x20], [0x40, 0x80]]
const blank_braille = 0x2800

const jam_shade: Shade = (130, 25, 35)

// The glyphs alone tell the terrains apart, for a terminal with no color. The water and the
// far side are strong enough not to turn gray on one with 256.
table look(terrain: Terrain) -> Look {
  :plain      => Look { glyphs: "  ", ink: (0, 0, 0), ground: (44, 38, 28) }
  :brush      => Look { glyphs: "♣♣", ink: (70, 125, 60), ground: (22, 48, 24) }
  :rock       => Look { glyphs: "▓▓", ink: (115, 110, 105), ground: (44, 38, 28) }
  :path       => Look { glyphs: "::", ink: (150, 125, 85), ground: (78, 62, 38) }
  :grazing    => Look { glyphs: "ww", ink: (200, 255, 120), ground: (50, 135, 30) }
  :steep_bank => Look { glyphs: "▀▀", ink: (105, 68, 44), ground: (62, 44, 30) }
  :slope      => Look { glyphs: "//", ink: (235, 205, 150), ground: (140, 105, 40) }
  :water      => Look { glyphs: "~~", ink: (75, 125, 175), ground: (0, 40, 90) }
  :far_bank   => Look { glyphs: "▄▄", ink: (105, 68, 44), ground: (20, 70, 20) }
  :landing    => Look { glyphs: "^^", ink: (235, 205, 150), ground: (140, 105, 40) }
  :far_plain  => Look { glyphs: ", ", ink: (62, 98, 52), ground: (20, 70, 20) }
}

pub fn width(zoom: Zoom) -> Size { land.columns * 2 * zoom }

pub fn height(zoom: Zoom) -> Size { land.rows * zoom }

// The color that says what an animal is doing, or else how bold it is.
pub fn usual_ink(world: World, member: Animal) -> Ink {
  match member.activity {
    :waiting if world.is_hesitating(member) => Ink { color: palette.hesitating }
    :waiting => Ink { color: palette.of_temperament(animal.temperament(member.threshold)) }
    :swimming(_) => Ink { color: palette.swimming }
    :swept(_) => Ink { color: palette.swept, rank: 1 }
    :across => Ink { color: palette.across }
  }
}

pub fn draw(
  edit frame: Frame,
  world: World,
  viewport: Viewport,
  support: ColorSupport,
  is_lit: fn(Tile) -> Bool,
  ink_of: fn(AnimalId, Animal) -> Ink,
) {
  zoom = viewport.zoom
  cells = plot_herd(world, zoom, ink_of)
  jams = Jams.new(world.herd)
  for tile in all_tiles {
    (marks, ground) = (look(world.site.land.at(tile)).ink, ground_shade(world, tile, jams))
    is_tile_lit = is_lit(tile)
    for row in tile.row * zoom..(tile.row + 1) * zoom {
      for column in tile.column * 2 * zoom..(tile.column + 1) * 2 * zoom {
        cell = cells[row * width(zoom) + column]
        dots = cell.ink?.color
        glyph = if dots is none {
          ground_glyph(world, tile, column, row, zoom)
        } else {
          braille(cell.dots)
        }

        style = if is_tile_lit {
          lit(dots, marks, ground, support)
        } else {
          inked(dots, marks, ground)
        }

        frame.put(column - viewport.left, row - viewport.top, "{glyph}", style)
      }
    }
  }
}

// A character has the color of its animals' `dots`, or else of the ground's own `marks`.
fn inked(dots: Color?, marks: Shade, ground: Shade) -> Style {
  Style { color: dots else color(marks), background: color(ground) }
}

// The fewer colors a terminal has, the more it takes to be seen as a change.
fn lit(dots: Color?, marks: Shade, ground: Shade, support: ColorSupport) -> Style {
  match support {
    :true_color => inked(dots, marks, lighter(ground, 34))
    :ansi256 => inked(dots, lighter(marks, 60), lighter(ground, 40))

    // Black on bright, or red in a jam. It's reverse video so that it shows with no color too.
    :ansi16 | :no_color | :plain => Style {
      color: dots else color(lighter(ground, 170)),
      background: if ground == jam_shade { color(ground) } else { :black },
      reverse: true,
    }
  }
}

// Puts brackets on either side of a tile, so that the tile itself can still be seen.
pub fn draw_cursor(edit frame: Frame, tile: Tile, viewport: Viewport) {
  zoom = viewport.zoom
  left = tile.column * 2 * zoom - viewport.left
  style = Style { color: :black, background: palette.accent, bold: true }
  for row in tile.row * zoom..(tile.row + 1) * zoom {
    frame.put(left - 1, row - viewport.top, "[", style)
    frame.put(left + 2 * zoom, row - viewport.top, "]", style)
  }
}

fn plot_herd(world: World, zoom: Zoom, ink_of: fn(AnimalId, Animal) -> Ink) -> List<Cell> {
  var cells = List.filled(width(zoom) * height(zoom), Cell {})
  for id, member in world.herd {
    if has_left_the_map(member) { continue }

    // Zoomed in, animals that share a spot are spread over its dots.
    (x, y) = (member.spot.x * zoom + id % zoom, member.spot.y * zoom + id / zoom % zoom)
    edit cell = cells[y / 4 * width(zoom) + x / 2]
    cell.dots |= dot_bits[y % 4][x % 2]
    ink = ink_of(id, member)
    if cell.ink is not some(top) or ink.rank >= top.rank { cell.ink = ink }
  }

  cells
}

fn has_left_the_map(member: Animal) -> Bool {
  match member.activity {
    :across => member.spot.y == 0
    :swept(_) => member.spot.x >= (land.columns - 1) * dots_per_tile
    :waiting | :swimming(_) => false
  }
}

fn braille(dots: u8) -> Char {
  Char.of(blank_braille + u32(dots)) else panic("it's in the block")
}

// Water is paler where it's faster, and red where swimmers are jammed.
fn ground_shade(world: World, tile: Tile, jams: Jams) -> Shade {
  terrain = world.site.land.at(tile)
  if terrain is not :water { return look(terrain).ground }
  if jams.has(tile) { return jam_shade }
  (red, green, blue) = look(terrain).ground
  speed = min(river.current(world.site.land, tile.column, world.tick), 22)
  (red, brighten(green, 3 * speed), brighten(blue, 3 * speed))
}

// Ripples slide downstream, and there are more of them in a stronger current.
fn ground_glyph(world: World, tile: Tile, column: Int, row: Int, zoom: Zoom) -> Char {
  terrain = world.site.land.at(tile)

  // A steep bank is drawn only along the water's edge, however high its tile is.
  if terrain is :steep_bank and row % zoom != 0 { return ' ' }
  if terrain is :far_bank and row % zoom != zoom - 1 { return ' ' }

  if terrain is :water {
    upstream = column + 1000 * row - world.tick / 3
    noise = (upstream * upstream * 31 + upstream * 17).floor_mod(47)
    if noise > river.current(world.site.land, tile.column, world.tick) + 2 { return ' ' }
  }

  look(terrain).glyphs.char_list()[column % 2]
}

fn lighter(shade: Shade, amount: Size) -> Shade {
  (brighten(shade.0, amount), brighten(shade.1, amount), brighten(shade.2, amount))
}

fn brighten(channel: u8, amount: Size) -> u8 { u8(min(channel + amount, 255)) }

fn color(shade: Shade) -> Color { :rgb(shade.0, shade.1, shade.2) }
