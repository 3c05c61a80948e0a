// The sentences that the game shows.
import ./app { ticks_per_second }
import ./world { Outcome, World }

pub fn clock(tick: Size) -> Text { "{tick / ticks_per_second}.{tick % ticks_per_second}s" }

test clock {
  0   => "0.0s"
  905 => "90.5s"
}

pub table outcome_title(outcome: Outcome) -> Str {
  :carried => "Carried"
  :fizzled => "Fizzled"
  :crush   => "A crush"
}

pub fn verdict(day: World, outcome: Outcome) -> Text {
  (across, size) = (day.tally().across.with_commas(), day.herd.size.with_commas())
  match outcome {
    :carried => "Carried! {across} of {size} are across. Press m for another river."
    :fizzled => "Fizzled: {across} of {size} got across. Press r to try again."
    :crush => "A crush: {day.crushed.with_commas()} were swept out of jams. Press r to try again."
  }
}
