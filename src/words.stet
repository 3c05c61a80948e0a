// The sentences that the game shows.
import ./app { Notice, ticks_per_second }
import ./entry { AnimalId, Entry }
import ./history { Branch }
import ./land { Tile }
import ./river
import ./story { Crossing, Ending, Holdout, Link, Story, Summary }
import ./toll { Toll }
import ./world { Outcome, World }
import ./animal

pub fn clock(tick: Size) -> Text { "{tick / ticks_per_second}.{tick % ticks_per_second}s" }

test clock {
  0   => "0.0s"
  905 => "90.5s"
}

pub table outcome_title(outcome: Outcome) -> Str {
  :carried => "Carried"
  :fizzled => "Fizzled"
  :crush   => "A crush"
}

pub fn verdict(world: World, outcome: Outcome) -> Text {
  (across, size) = (world.tally().across.with_commas(), world.herd.size.with_commas())
  match outcome {
    :carried => "Carried! {across} of {size} are across. Press w for how, or m for another river."
    :fizzled => "Fizzled: {across} of {size} got across. Press w for why, or r to try again."
    :crush =>
      "A crush: {world.crushed.with_noun("sweep")} out of jams. Press w for why, or r to try again."
  }
}

pub fn lull(count: Size) -> Text {
  "The water is empty after {count.with_commas()} went in. Press w for why, or r to try again."
}

pub fn notice(news: Notice) -> Text {
  match news {
    :refused(:wrong_ground(:open_path)) => "A path can only be opened through brush."
    :refused(:wrong_ground(:ease_bank)) =>
      "Only a steep bank can be eased, on either side of the river."
    :refused(:wrong_ground(:lay_grazing)) => "Grazing can only be laid on open ground on this side."
    :refused(:too_costly(tool)) =>
      "That takes {tool.cost} work. Press x on something else to take it back."
    :refused(:spent_earlier(tool, left)) =>
      "That takes {tool.cost} work, and you have {left} left. Rewind to take back earlier work."
    :refused(:nothing_there) => "You haven't done any work here."
    :refused(:already_used(tick)) =>
      "That work was done at {clock(tick)}. Rewind to then to take it back."
    :day_is_over => "The day is over. Press r or [ to rewind it."
    :nothing_to_replay => "Nobody has gone in yet. Press space to let the day run."
    :only_branch => "The only branch can't be forgotten."
    :not_saved(reason) => "Not saved: {reason}."
    :branched => "This starts a new branch. Press b to compare it with the old one."
  }
}

// What's on a tile, and how near its animals are to going.
pub fn tile_report(world: World, tile: Tile) -> Text {
  terrain = world.site.land.at(tile)
  here = world.herd.filter(member => member.tile() == tile)
  needs = here.filter(member => member.activity is :waiting).map(member => world.needs(member))
  if needs.min() is some(least) and needs.max() is some(most) {
    range = if least == most { "{least}" } else { "{least} to {most}" }
    return "{terrain.title}: {needs.size} waiting. They see {world.sightings.at(tile)} crossing, and need {range}."
  }

  current = river.current(world.site.land, tile.column, world.tick)
  match terrain {
    :water => "{terrain.title}: {here.count(member => member.activity is :swimming(_))} swimming, current {current}."
    :steep_bank | :slope => "{terrain.title}, current {current}."
    else => "{terrain.title}."
  }
}

// Animals are numbered from 1 on the screen.
pub fn name(id: AnimalId) -> Text { "#{id + 1}" }

pub fn crossing_title(told: Story, position: Size) -> Text {
  Crossing { members, size, .. } = told.crossings[position]
  (first, last) = (told.links[members[0]].entry, told.links[members[members.size - 1]].entry)
  span = "{clock(first.tick)} to {clock(last.tick)}"
  "Crossing {position + 1} of {told.crossings.size}: {size.with_commas()} went in, from {span}"
}

pub fn ending(reason: Ending) -> Text {
  match reason {
    :still_going => "Some of them are still in the water."
    :carried(across, hardest) => "It carried {across.with_commas()} across. {persuasion(hardest)}"
    :crush(across) => "It got {across.with_commas()} across, but the day is a crush."
    :nobody_left(hardest) => "Everyone who was waiting went in. {persuasion(hardest)}"
    :flood => "It was still going when the flood came."
    :unseen => "It stopped out of sight: nobody who was waiting could see the last one go in."
    :too_few(holdout) => "It ran out of courage. Of those who saw the last one go in, {name(holdout.id)} came nearest to following, but it needed to see {holdout.needed} and saw {holdout.saw}."
    :too_late(holdout) => "It left them behind. {name(holdout.id)} needed to see {holdout.needed} and saw {holdout.saw}, but didn't get to a way down in time."
  }
}

fn persuasion(hardest: Holdout) -> Text {
  "The hardest to persuade was {name(hardest.id)}, which needed to see {hardest.needed} and saw {hardest.saw}."
}

pub fn jams(toll: Toll) -> Text {
  span = "{clock(toll.first)} to {clock(toll.last)}"
  "Jams: {toll.sweeps.with_noun("sweep")} from {span}, {toll.at_worst.with_commas()} at one tile. Press c to go there."
}

// The sum that an animal did before it went in.
pub fn reckoning(entered: Entry) -> Text {
  sum = "threshold {entered.threshold} + current {entered.current} - hunger {entered.hunger}"
  "{name(entered.id)} is {animal.temperament(entered.threshold).name}, and needed to see {entered.needed()}: {sum}."
}

pub fn encouragement(told: Story, link: Link) -> Text {
  cause = if link.tipped_by is some(tipper) {
    "{name(told.links[tipper].entry.id)} tipped it over"
  } else {
    "It led the way"
  }

  seen = if link.entry.saw.is_empty() {
    "nobody crossing."
  } else {
    "{link.entry.saw.size} crossing:"
  }

  // Its followers went in while it was swimming, so it's never one of them.
  tipped = entry.head_count(link.followers.map(id => told.links[id].entry.id))
  effect = if tipped == 0 { "" } else { ", and it tipped {tipped} more" }
  "{cause}{effect}. It saw {seen}"
}

pub fn branch_title(position: Size, branch: Branch) -> Text {
  origin = if branch.fork is some(fork) {
    ", from {fork.parent + 1} at {clock(fork.tick)}"
  } else {
    ""
  }

  works = branch.latest.site.land.works
  paths = works.count(work => work.tool is :open_path).with_noun("path", "paths")
  banks = works.count(work => work.tool is :ease_bank).with_noun("eased bank", "eased banks")
  patches = works.count(work => work.tool is :lay_grazing).with_noun("patch", "patches")
  "Branch {position + 1}{origin}: {paths}, {banks}, {patches}"
}

pub fn forget_question(position: Size) -> Text {
  "Forget branch {position + 1}? Press y to forget it, or any other key to keep it."
}

pub fn branch_summary(branch: Branch, largest: Summary?) -> Text {
  crossing = largest else return "Nobody has gone in by {clock(branch.end())}."
  (across, crushed) =
    (branch.latest.tally().across.with_commas(), branch.latest.crushed.with_noun("sweep"))
  totals = "{across} across and {crushed} out of jams by {clock(branch.end())}."
  "{totals} The largest crossing took {crossing.size.with_commas()}. {ending(crossing.ending)}"
}
