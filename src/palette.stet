// The game's colors.
import extra/tui { Color, Style }
import ./animal { Temperament }

pub const hesitating = Color.rgb(255, 255, 255)
pub const swimming = Color.rgb(150, 240, 255)
pub const swept = Color.rgb(255, 80, 80)
pub const across = Color.rgb(190, 240, 140)
pub const tipper = Color.rgb(255, 110, 220)
pub const bystander = Color.rgb(120, 112, 100)
pub const accent = Color.rgb(255, 215, 95)

pub const faint = Style { dim: true }
pub const strong = Style { bold: true }

pub table of_temperament(temperament: Temperament) -> Color {
  :bold   => :rgb(255, 140, 50)
  :steady => :rgb(230, 205, 130)
  :timid  => :rgb(185, 150, 255)
}
