// The rules, the colors and the keys, on one screen.
import extra/term_ui as ui
import extra/tui { Run }
import ./app { App }
import ./gauges { colored }
import ./land { Tool }
import ./palette
import ./walking

pub fn show(edit state: App) {
  ui.column(height: :fill, gap: 1, () => {
    ui.column(rules)
    ui.column(tools)
    ui.column(other_keys)
  })

  gauges.keys(state, [("esc", "back"), ("q", "quit")])
  if ui.is_pressed(:escape) or ui.is_pressed(:char('?')) { state.open(:bank) }
}

fn rules() {
  ui.label("Get nine in ten across before the flood, without a crush.", style: palette.strong)
  ui.text(
    "An animal goes in from a way down (//) when the swimmers that it can see meet its threshold, plus the current, less its hunger. It sees {land.sight_range} tiles, but not through brush or rock. If they go in faster than the ways out (^^) can take them, the water turns red with a jam, and sweeps them away. They walk back later."
  )

  ui.styled_text([
    Run { text: "Each dot is one animal: " },
    colored("bold ", palette.of_temperament(:bold)),
    colored("steady ", palette.of_temperament(:steady)),
    colored("timid ", palette.of_temperament(:timid)),
    colored("hesitating ", palette.hesitating),
    colored("swimming ", palette.swimming),
    colored("swept ", palette.swept),
    colored("across", palette.across),
  ])
}

fn tools() {
  key("p", "Open a path through brush, to walk and see along. {cost(:open_path)}")
  key("e", "Ease a bank, to make a way down or a way out. {cost(:ease_bank)}")
  key(
    "g",
    "Lay grazing, which draws all within {walking.grazing_reach} tiles' walk. {cost(:lay_grazing)}",
  )
  key("x", "Take back work here that was done at this same moment.")
}

fn other_keys() {
  key("arrows", "Move the cursor, as do h j k l. Shift moves five tiles.")
  key("v", "Light up what can be seen from the cursor.")
  key("space f", "Run or pause, and change the speed.")
  key("[ ] , .", "Go back or on by two seconds, or by a tenth of one.")
  key("r n", "Go to dawn, or to the end. Work in the past starts a new branch.")
  key("w", "Replay each crossing, to see who encouraged whom and why it ended.")
  key("c", "In the replay, go to the tile where jams swept the most away.")
  key("b", "Compare the branches, or go back to one.")
  key("d", "Among the branches, forget the selected one. It asks first.")
  key("m", "Choose another river. The game saves by itself, so quit when you like.")
}

fn cost(tool: Tool) -> Text { "Costs {tool.cost}." }

fn key(name: Str, action: Str) {
  ui.row(() => {
    ui.label(name, style: palette.strong, width: :fixed(9))
    ui.label(action)
  })
}
