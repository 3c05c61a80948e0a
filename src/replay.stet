// The player's place in the story of a branch.
import ./history { History, Wave }
import ./outline { Row }
import ./story { Crossing, Link, LinkId, Story }
import ./toll { Toll }

// `row` is the selected animal, and `witness` is the selected one of those that it saw.
pub type Replay {
  pub readonly story: Frozen<Story>,
  pub readonly position: Size,
  pub readonly rows: Frozen<List<Row>>,
  pub readonly toll: Toll?,
  pub readonly row: Size = 0,
  pub witness: Size = 0,
}

// At a crush's verdict, starts at the crossing with the most sweeps. Otherwise it starts at the
// largest of the wave, or else of the branch. Returns none if nobody has gone in.
pub fn Replay.new(history: History, wave: Wave?) -> Replay? {
  told = Frozen.of(Story.new(history.branch()))
  position = if history.now.outcome() == :crush { told.most_swept() } else { told.largest(wave) }
  at_crossing(told, try position)
}

fn at_crossing(told: Frozen<Story>, position: Size) -> Replay {
  Replay {
    story: told,
    position,
    rows: Frozen.of(outline.rows(told.links, told.crossings[position])),
    toll: toll.of(told.crossings[position].sweeps),
  }
}

pub fn Replay.crossing(self) -> read Crossing { @story.crossings[@position] }

pub fn Replay.link(self) -> read Link { @story.links[@rows[@row].link] }

// Goes to a later or an earlier crossing, and round from the last to the first.
pub fn Replay.turn(edit self, by: Int) {
  self = at_crossing(@story, (@position + by).floor_mod(@story.crossings.size))
}

pub fn Replay.select_row(edit self, row: Size) {
  require row < @rows.size

  if row != @row { (@row, @witness) = (row, 0) }
}

// Does nothing if there's no such link, as for the one that tipped a leader.
pub fn Replay.select_link(edit self, wanted: LinkId?) {
  id = wanted else return
  @select_row(@rows.find_where(row => row.link == id) else panic("links stay within a crossing"))
}
