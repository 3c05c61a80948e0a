// The game's colors.
import extra/term_ui { Theme }
import extra/tui { Color, Style }
import ./animal { Temperament }

pub const hesitating = Color.rgb(255, 255, 255)
pub const swimming = Color.rgb(150, 240, 255)
pub const swept = Color.rgb(255, 80, 80)
pub const across = Color.rgb(190, 240, 140)
pub const tipper = Color.rgb(255, 110, 220)
pub const bystander = Color.rgb(120, 112, 100)
pub const accent = Color.rgb(255, 215, 95)

// The colors above need a dark background, whatever the terminal's own is.
pub const page = Style { color: :rgb(215, 215, 215), background: :rgb(14, 14, 14) }
pub const faint = Style { dim: true }
pub const strong = Style { bold: true }
pub const alarm = Style { color: swept, background: page.background, bold: true, reverse: true }

// A selection keeps its own colors, which reversed video would turn into blocks.
pub const theme = Theme {
  focus: Style { color: accent, bold: true },
  selection: Style { color: :rgb(255, 255, 255), background: :rgb(70, 60, 40), bold: true },
  inactive_selection: Style { bold: true },
}

pub table of_temperament(temperament: Temperament) -> Color {
  :bold   => :rgb(255, 140, 50)
  :steady => :rgb(230, 205, 130)
  :timid  => :rgb(185, 150, 255)
}
