// The lines of figures above and below the map.
import extra/term_ui as ui
import extra/tui { Color, Frame, Run, Style }
import ./app { App }
import ./history { Branch }
import ./palette
import ./river
import ./shelf { Place }
import ./words
import ./world { Outcome, World }

const bars = "▁▂▃▄▅▆▇█".char_list()

// The timeline's bar is full at this many swimmers.
const full_bar = 160

pub fn colored(text: Str, color: Color) -> Run { Run { text, style: Style { color } } }

pub table outcome_color(outcome: Outcome) -> Color {
  :carried => palette.across
  :fizzled => palette.accent
  :crush   => palette.swept
}

pub fn header(state: App) {
  Place { tick, branch_number, work_left } = state.day().place()
  pace = if state.is_running { "▶" } else { "paused" }
  water = if tick >= river.flood_tick {
    "in flood"
  } else {
    "water +{tick / river.ticks_per_rise}, flood {river.flood_tick / app.ticks_per_second}s"
  }

  ui.row(gap: 2, () => {
    ui.label(state.day().source().name, style: palette.strong)
    ui.label("{words.clock(tick)} {pace} {state.speed.title}")
    ui.label(water, style: Style { color: palette.swimming })
    ui.spacer()
    if branch_number is some(number) { ui.label("branch {number}") }
    ui.label("work left {work_left}", style: Style { color: palette.accent })
  })
}

pub fn tally(now: World) {
  counts = now.tally()
  size = now.herd.size
  limit = world.crush_limit(size)
  ui.styled_text(
    runs: [
      Run { text: "{counts.waiting - counts.hesitating} wait  " },
      colored("{counts.hesitating} hesitate  ", palette.hesitating),
      colored("{counts.swimming} swim  ", palette.swimming),
      colored("{counts.swept} swept  ", palette.swept),
      colored("{counts.across}/{world.goal(size)} across  ", palette.across),
      colored(
        "crush {now.crushed}/{limit}",
        if now.is_past_crush_limit() { palette.swept } else { palette.page.color },
      ),
    ],
    wraps: false,
  )
}

// Every screen shows this. It's empty unless the last save failed.
pub fn save_warning(state: App) -> List<Run> {
  if state.save_failure is none { return [] }
  [Run { text: "NOT SAVED", style: palette.alarm }, Run { text: "  ", style: palette.page }]
}

// Each hint is a key and what it does. The warning comes first, so that it's never what's cut off.
pub fn keys(state: App, hints: [(Str, Str)]) {
  runs = hints.flat_map(((key, action)) => [
    Run { text: key, style: palette.strong },
    Run { text: " {action}  ", style: palette.faint },
  ])
  ui.styled_text(save_warning(state) + runs, wraps: false)
}

// How many were in the water through the day, with a mark at `tick`.
pub fn timeline(branch: Branch, tick: Size?) {
  ui.canvas(height: :fixed(1), (edit frame) => {
    span = max(river.flood_tick, branch.end()) + 1
    for column in 0..frame.columns {
      (from, to) = (span * column / frame.columns, span * (column + 1) / frame.columns)
      peak = branch.beats[min(from, branch.end())..min(to, branch.end())]
        .map(beat => beat.swimming)
        .max()
      is_now = tick is some(shown) and from <= shown < to
      color = if is_now { palette.accent } else { palette.swimming }
      style = Style { color, reverse: is_now, dim: not is_now and (peak else 0) == 0 }
      frame.put(column, 0, "{bar(peak)}", style)
    }
  })
}

// There's no peak for a time that hasn't been played yet.
fn bar(peak: Size?) -> Char {
  match peak {
    none => '·'
    some(0) => '─'
    some(swimmers) => bars[min(swimmers * bars.size / full_bar, bars.size - 1)]
  }
}
