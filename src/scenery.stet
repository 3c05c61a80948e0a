// How the land looks: the glyphs and colors of each tile, in the light or out of it.
import colors { ColorSupport }
import extra/tui { Color, Style }
import ./land { Terrain, Tile }
import ./map { Zoom }
import ./river
import ./swimming { Jams }
import ./world { World }

type Shade = (u8, u8, u8)

// `marks` is the color of the glyphs, and `ground` is the color behind them.
data Look { glyphs: Str, marks: Shade, ground: Shade }

// The glyphs alone tell the terrains apart, for a terminal with no color. The water and the
// far side are strong enough not to turn gray on one with 256.
table look(terrain: Terrain) -> Look {
  :plain      => Look { glyphs: "  ", marks: (0, 0, 0), ground: (44, 38, 28) }
  :brush      => Look { glyphs: "♣♣", marks: (70, 125, 60), ground: (22, 48, 24) }
  :rock       => Look { glyphs: "▓▓", marks: (115, 110, 105), ground: (44, 38, 28) }
  :path       => Look { glyphs: "::", marks: (150, 125, 85), ground: (78, 62, 38) }
  :grazing    => Look { glyphs: "ww", marks: (200, 255, 120), ground: (50, 135, 30) }
  :steep_bank => Look { glyphs: "▀▀", marks: (105, 68, 44), ground: (62, 44, 30) }
  :slope      => Look { glyphs: "//", marks: (235, 205, 150), ground: (140, 105, 40) }
  :water      => Look { glyphs: "~~", marks: (75, 125, 175), ground: (0, 40, 90) }
  :far_bank   => Look { glyphs: "▄▄", marks: (105, 68, 44), ground: (20, 70, 20) }
  :landing    => Look { glyphs: "^^", marks: (235, 205, 150), ground: (140, 105, 40) }
  :far_plain  => Look { glyphs: ", ", marks: (62, 98, 52), ground: (20, 70, 20) }
}

const jam_shade: Shade = (130, 25, 35)

// Water is this much paler for each step of current, and no paler past `palest_current`, so that
// ripples and swimmers still show on the flood.
const paling_per_current = 3
const palest_current = 22

// How much lighter a tile is when it's lit. On each kind of terminal its ground has to change
// color, and its marks and animals have to stay readable, which terminals.tests checks.
//
// Full color shows any change, so this is just enough to see at a glance.
const true_color_lift = 34

// Of 256 colors, the ground mustn't round back to the one that it had. The marks are lifted
// further, so that they don't round to the same one as the ground.
const ansi256_ground_lift = 40
const ansi256_marks_lift = 60

// Of 16 colors, even the darkest ground has to round to a light one, since its marks turn black.
const ansi16_lift = 170

// The colors of one tile at one moment. `style` is for its characters that have no animal.
pub type Paint { marks: Shade, ground: Shade, is_jam: Bool, pub readonly style: Style }

pub fn Paint.new(world: World, tile: Tile, jams: Jams) -> Paint {
  terrain = world.site.land.at(tile)
  is_jam = terrain is :water and jams.has(tile)
  marks = look(terrain).marks
  ground = if is_jam { jam_shade } else { ground_shade(world, tile) }
  Paint { marks, ground, is_jam, style: style_of(marks, ground) }
}

// The fewer colors a terminal has, the more it takes to be seen as a change.
pub fn Paint.light(edit self, support: ColorSupport) {
  @style = match support {
    :true_color => style_of(@marks, lighter(@ground, true_color_lift))
    :ansi256 => style_of(lighter(@marks, ansi256_marks_lift), lighter(@ground, ansi256_ground_lift))

    // Black on bright, or red in a jam. It's reverse video so that it shows with no color too.
    :ansi16 | :no_color | :plain => Style {
      color: color(lighter(@ground, ansi16_lift)),
      background: if @is_jam { color(jam_shade) } else { :black },
      reverse: true,
    }
  }
}

fn ground_shade(world: World, tile: Tile) -> Shade {
  terrain = world.site.land.at(tile)
  if terrain is not :water { return look(terrain).ground }
  (red, green, blue) = look(terrain).ground
  paling = paling_per_current * min(current_at(world, tile), palest_current)
  (red, brighten(green, paling), brighten(blue, paling))
}

// The character at this column and row of the whole map, which is one of `tile`'s.
pub fn glyph(world: World, tile: Tile, column: Int, row: Int, zoom: Zoom) -> Char {
  terrain = world.site.land.at(tile)
  is_marked = match terrain {
    // A steep bank is drawn only along the water's edge, however high its tile is.
    :steep_bank => row % zoom == 0
    :far_bank => row % zoom == zoom - 1
    :water => has_ripple(column, row, world.tick, current_at(world, tile))
    else => true
  }

  if is_marked { look(terrain).glyphs.char_list()[column % 2] } else { ' ' }
}

// Ripples slide one character downstream in this many ticks.
const ticks_per_ripple_step = 3

// Each row starts this much further along the pattern, so that ripples don't line up in columns.
const ripple_row_offset = 1000

// The pattern gives each character one of this many levels, and those up to the current have a
// ripple. It's below the flood's current, so that the flood is all ripples.
const ripple_levels = 47

// This is added to the current, so that even slack water has a few ripples.
const slack_ripples = 2

fn has_ripple(column: Int, row: Int, tick: Size, current: Int) -> Bool {
  place = column + ripple_row_offset * row - tick / ticks_per_ripple_step

  // 31 and 17 only have to scatter the levels, so that neighbors look unrelated.
  level = (place * place * 31 + place * 17).floor_mod(ripple_levels)
  level <= current + slack_ripples
}

fn current_at(world: World, tile: Tile) -> Size {
  river.current(world.site.land, tile.column, world.tick)
}

fn style_of(marks: Shade, ground: Shade) -> Style {
  Style { color: color(marks), background: color(ground) }
}

fn lighter(shade: Shade, amount: Size) -> Shade {
  (brighten(shade.0, amount), brighten(shade.1, amount), brighten(shade.2, amount))
}

fn brighten(channel: u8, amount: Size) -> u8 { u8(min(channel + amount, 255)) }

fn color(shade: Shade) -> Color { :rgb(shade.0, shade.1, shade.2) }
