// The replay of a crossing: a tree of who encouraged whom, and what each animal saw as it went in.
import colors { ColorSupport }
import extra/term_ui as ui
import extra/tui { Color, Run, Style }
import ./animal { Animal }
import ./app { App }
import ./entry { AnimalId }
import ./gauges { colored }
import ./history { Branch }
import ./map { Ink, Picture, Viewport, Zoom }
import ./palette
import ./replay { Replay }
import ./words
import ./land

// The scene is this many tiles, which is enough for all of the river that an animal can see.
const scene_columns = 2 * land.sight_range + 3
const scene_rows = 12

// The room for a name such as #2400.
const name_width = 6

pub fn show(edit state: App, take place: Replay, zoom: Zoom) {
  var shown = place
  ui.label(words.crossing_title(shown.story, shown.position), style: palette.strong)
  ui.column(height: :fixed(2), () => ui.text(words.ending(shown.crossing().ending)))
  if shown.toll is some(toll) {
    ui.text(words.jams(toll), style: Style { color: palette.swept })
  }

  ui.row(height: :fixed(scene_rows * zoom), gap: 1, () => {
    scene(shown, state.history().branch(), zoom, state.color_support)
    tree(edit shown)
  })

  ui.label(words.reckoning(shown.link().entry), style: Style { color: palette.accent })
  ui.label(words.encouragement(shown.story, shown.link()))
  witnesses(edit shown, zoom)
  gauges.keys(state, [
    ("←→", "tipper, follower"),
    ("tab", "those it saw"),
    ("enter", "go"),
    ("[ ]", "crossing"),
    ("esc", "back"),
  ])

  handle_keys(edit state, shown)
}

fn handle_keys(edit state: App, take place: Replay) {
  var shown = place
  if ui.is_pressed(:left) { shown.select_link(shown.link().tipped_by) }
  if ui.is_pressed(:right) { shown.select_link(shown.link().followers.first()) }
  if ui.is_pressed(:char('[')) { shown.turn(-1) }
  if ui.is_pressed(:char(']')) { shown.turn(1) }
  if ui.is_pressed(:char('c')) and shown.toll is some(toll) {
    return state.visit(toll.worst.tick, toll.worst.tile)
  }

  if ui.is_pressed(:enter) {
    entered = shown.link().entry
    if not ui.has_focus("saw") { return state.visit(entered.tick, entered.spot.tile()) }
    shown.select_link(shown.link().seen.get(shown.witness))
    ui.focus("tree")
  }

  state.screen = :replay(shown)
  if ui.is_pressed(:escape) or ui.is_pressed(:char('w')) { state.open(:bank) }
}

// The bank at the moment when the selected animal decided, with all that it could see lit up.
fn scene(shown: Replay, branch: Branch, zoom: Zoom, support: ColorSupport) {
  ui.canvas(width: :fixed(scene_columns * 2 * zoom), (edit frame) => {
    moment = shown.link().entry
    (world, tile) = (branch.world_at(moment.tick), moment.spot.tile())
    first_column = (tile.column - scene_columns / 2).clamp(0, land.columns - scene_columns)
    viewport = Viewport { zoom, left: first_column * 2 * zoom }
    var picture = Picture.new(world, viewport, (id, _) => ink(shown, id))
    picture.light(support, other => world.site.land.can_see(tile, other))
    picture.draw(edit frame)
    picture.draw_cursor(edit frame, tile)
  })
}

fn ink(shown: Replay, id: AnimalId) -> Ink {
  link = shown.link()
  if id == link.entry.id {
    Ink { color: palette.accent, rank: 3 }
  } else if link.tipped_by is some(tipper) and shown.story.links[tipper].entry.id == id {
    Ink { color: palette.tipper, rank: 2 }
  } else if link.entry.saw.has(id) {
    Ink { color: palette.swimming, rank: 1 }
  } else {
    Ink { color: palette.bystander }
  }
}

fn tree(edit shown: Replay) {
  selected = ui.list("tree", shown.rows.size, shown.row, position => {
    row = shown.rows[position]
    link = shown.story.links[row.link]
    mark = if link.tipped_by is none { "◆" } else if row.reach > 0 { "●" } else { "○" }
    color = palette.of_temperament(animal.temperament(link.entry.threshold))
    ui.row(gap: 1, () => {
      ui.styled_text(
        [Run { text: row.lines }, colored("{mark} {words.name(link.entry.id)}", color)],
        wraps: false,
        width: :fill,
      )
      if row.reach > 0 { ui.label("+{row.reach}") }
      ui.label(words.clock(link.entry.tick), align: :right, width: :fixed(5))
    })
  })

  shown.select_row(selected)
}

fn witnesses(edit shown: Replay, zoom: Zoom) {
  saw = shown.link().entry.saw
  selected = ui.grid("saw", saw.size, shown.witness, map.width(zoom) / name_width, position => {
    ui.label(words.name(saw[position]), style: Style { color: ink(shown, saw[position]).color })
  })

  shown.witness = selected
}
