// The sentences that the game shows.
import ./app { Notice, ticks_per_second }
import ./land { Tile }
import ./river
import ./world { Outcome, World }

pub fn clock(tick: Size) -> Text { "{tick / ticks_per_second}.{tick % ticks_per_second}s" }

test clock {
  0   => "0.0s"
  905 => "90.5s"
}

pub table outcome_title(outcome: Outcome) -> Str {
  :carried => "Carried"
  :fizzled => "Fizzled"
  :crush   => "A crush"
}

pub fn verdict(day: World, outcome: Outcome) -> Text {
  (across, size) = (day.tally().across.with_commas(), day.herd.size.with_commas())
  match outcome {
    :carried => "Carried! {across} of {size} are across. Press m for another river."
    :fizzled => "Fizzled: {across} of {size} got across. Press r to try again."
    :crush => "A crush: {day.crushed.with_commas()} were swept out of jams. Press r to try again."
  }
}

pub fn notice(news: Notice) -> Text {
  match news {
    :refused(:wrong_ground(:open_path)) => "A path can only be opened through brush."
    :refused(:wrong_ground(:ease_bank)) =>
      "Only a steep bank can be eased, on either side of the river."
    :refused(:wrong_ground(:lay_grazing)) => "Grazing can only be laid on open ground on this side."
    :refused(:too_costly(tool)) =>
      "That takes {tool.cost} work. Press x on something else to take it back."
    :refused(:nothing_there) => "You haven't done any work here."
    :refused(:already_used(tick)) =>
      "That work was done at {clock(tick)}. Rewind to then to take it back."
    :day_is_over => "The day is over. Press r or [ to rewind it."
    :branched => "This starts a new branch. The old one is kept."
  }
}

// What's on a tile, and how near its animals are to going.
pub fn tile_report(day: World, tile: Tile) -> Text {
  terrain = day.site.land.at(tile)
  here = day.herd.filter(member => member.tile() == tile)
  needs = here.filter(member => member.activity is :waiting).map(member => day.needs(member))
  if needs.min() is some(least) and needs.max() is some(most) {
    range = if least == most { "{least}" } else { "{least} to {most}" }
    return "{terrain.title}: {needs.size} waiting. They see {day.sightings.at(tile)} crossing, and need {range}."
  }

  current = river.current(day.site.land, tile.column, day.tick)
  match terrain {
    :water => "{terrain.title}: {here.count(member => member.activity is :swimming(_))} swimming, current {current}."
    :steep_bank | :slope => "{terrain.title}, current {current}."
    else => "{terrain.title}."
  }
}
