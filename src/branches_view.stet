// Every way that the day has been played, one above another, to compare or go back to.
import extra/term_ui as ui
import extra/tui { Event, Style }
import ./app { App, Comparison }
import ./gauges
import ./history { Branch }
import ./palette
import ./story { Summary }
import ./words

pub fn show(edit state: App, take comparison: Comparison) {
  branches = state.history().branches
  ui.label("Branches of the day at {state.history().now.river.name}", style: palette.strong)
  message(state, comparison)
  selected = ui.list("branches", branches.size, comparison.selected, position => {
    card(position, branches[position], comparison.largest[position])
  })

  gauges.keys(state, [
    ("↑↓", "choose"),
    ("enter", "go to its end"),
    ("w", "replay"),
    ("d", "forget"),
    ("esc", "back"),
  ])

  state.screen = :branches(Comparison { ..comparison, selected })
  ui.intercept_keys(event => handle_any_key(edit state, event))
  if ui.is_pressed(:char('d')) { state.ask_to_forget() }
  if ui.is_pressed(:enter) { state.switch_branch(selected) }
  if ui.is_pressed(:char('w')) {
    state.switch_branch(selected)
    state.open_replay()
  }

  if ui.is_pressed(:escape) or ui.is_pressed(:char('b')) { state.open(:bank) }
}

// Any key clears a notice, or answers the question. Returns true if that's all that it does.
fn handle_any_key(edit state: App, event: Event) -> Bool {
  state.notice = none
  was_asking = state.screen is :branches(comparison) and comparison.is_asking
  state.answer(is_yes: event is :key(:char('y'), :plain))
  was_asking and event is not :key(:char('q'), :plain) | :key(:char('c'), :ctrl)
}

fn message(state: App, comparison: Comparison) {
  if comparison.is_asking {
    ui.label(words.forget_question(comparison.selected), style: Style { color: palette.accent })
  } else if state.notice is some(news) {
    ui.label(words.notice(news), style: Style { color: palette.accent })
  } else {
    ui.label("Rewind and change the bank to start another.", style: palette.faint)
  }
}

fn card(position: Size, branch: Branch, largest: Summary?) {
  ui.row(gap: 2, () => {
    ui.label(words.branch_title(position, branch), style: palette.strong)
    ui.spacer()
    if branch.latest.outcome() is some(outcome) {
      ui.label(words.outcome_title(outcome), style: Style { color: gauges.outcome_color(outcome) })
    }
  })

  gauges.timeline(branch, branch.fork?.tick)
  ui.text(words.branch_summary(branch, largest))
  ui.label("")
}
