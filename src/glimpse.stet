// The picture behind the menu of a day that's on the shelf. It takes running the one branch that
// the player was on, so that's done a little at a time, and the menu never waits for it.
import ./history { History }
import ./shelf { Shelved }

const ticks_per_step = 25

// It's `impossible` if the diary is forged.
pub type Glimpse = not_begun | running(History) | ready(History) | impossible

pub fn Glimpse.is_pending(self) -> Bool { self is :not_begun | :running(_) }

pub fn Glimpse.step(edit self, kept: Shelved) {
  self = match self {
    :not_begun => run_on(History.new(kept.source), kept)
    :running(history) => run_on(history, kept)
    :ready(_) | :impossible => return
  }
}

fn run_on(take earlier: History, kept: Shelved) -> Glimpse {
  var history = earlier
  shown = kept.diary.shown()
  shown.play_to(edit history, min(history.now.tick + ticks_per_step, shown.end)) catch _ {
    return :impossible
  }

  if history.now.tick < shown.end { return :running(history) }
  history.seek(kept.diary.tick)
  :ready(history)
}
