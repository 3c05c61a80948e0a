// Fits the game to the terminal, and chooses which screen to show.
import extra/term_ui as ui
import extra/tui { Style }
import ./app { App }
import ./bank_view
import ./branches_view
import ./gauges
import ./help_view
import ./map { Zoom }
import ./palette
import ./replay_view
import ./shelf { Day }
import ./words

// This runs again after every key or timer, so change the state only inside a handler, such as
// `if ui.is_pressed(…)` or `if ui.every(…)`.
pub fn show(edit state: App) {
  ui.with_size((columns, rows) => {
    if largest_zoom(columns, rows) is some(zoom) {
      ui.row(height: :fill, style: palette.page, () => {
        ui.spacer()
        ui.column(width: :fixed(map.width(zoom)), () => screen(edit state, zoom))
        ui.spacer()
      })
    } else {
      if state.save_failure is not none { ui.styled_text(gauges.save_warning(state)) }
      ui.text("The river needs a terminal of 80 by 24. Make this one larger, or press q to quit.")

      // Any key withdraws a question that can't be seen.
      ui.intercept_keys(_ => {
        state.answer(is_yes: false)
        false
      })
    }
  })

  handle_quit()
}

fn handle_quit() {
  if ui.is_pressed(:char('q')) { ui.quit() }
}

fn largest_zoom(columns: Size, rows: Size) -> Zoom? {
  zooms: [Zoom; 2] = [2, 1]
  zooms.first_where(
    zoom => columns >= map.width(zoom) and rows >= map.height(zoom) + bank_view.text_rows
  )
}

fn screen(edit state: App, zoom: Zoom) {
  match state.screen {
    :bank => {
      bank_view.show(state, state.history(), zoom)
      bank_view.handle_keys(edit state)
    }
    :replay(place) => replay_view.show(edit state, place, zoom)
    :branches(comparison) => branches_view.show(edit state, comparison)
    :help => help_view.show(edit state)
    :choosing_river => {
      backdrop(edit state, zoom)
      river_menu(edit state)
    }
  }
}

fn backdrop(edit state: App, zoom: Zoom) {
  if state.day() is :open(history) { return bank_view.show(state, history, zoom) }
  if state.glimpse is :ready(history) {
    bank_view.show(state, history, zoom)
  } else {
    gauges.header(state)
  }

  if state.glimpse.is_pending() and ui.every("glimpse", 1ms) { state.step_glimpse() }
}

fn river_menu(edit state: App) {
  ui.dialog("rivers", "Who Crosses First", width: :fixed(60), gap: 1, () => {
    ui.text(
      "Each wildebeest has to see so many others crossing before it will follow. Shape the bank so that nine in ten get over before the flood, without a crush."
    )

    count = state.days.size
    selected = ui.list("rivers", count, state.river, height: :fixed(count), position => {
      river_line(state.days[position])
    })

    state.select_river(selected)
    gauges.keys(state, [("↑↓", "choose"), ("enter", "play"), ("q", "quit")])
    if ui.is_pressed(:enter) or ui.is_pressed(:escape) { state.leave_menu() }
    handle_quit()
  })
}

fn river_line(day: Day) {
  ui.row(gap: 2, () => {
    ui.label(day.source().name, width: :fixed(16))
    ui.label("{day.source().herd_size().with_commas()} head")
    if day.diary().best() is some(spent) {
      ui.label("{words.outcome_title(:carried)} with {spent} work", style: Style {
        color: gauges.outcome_color(:carried),
      })
    }
  })
}
