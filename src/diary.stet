// What has to be saved of a day at one river. A world always has the same future unless the land is
// changed, so each branch's work is enough to run it again.
import ./history { Branch, Fork, History }
import ./land { Work }
import ./river { River }
import ./world { Outcome }

// One branch. `works` starts at dawn, and leaves out whatever was taken back.
pub data Try { fork: Fork?, works: List<Work>, end: Size, outcome: Outcome? }

// The player was looking at `tick` of the try at `position`.
pub data Diary { tries: List<Try>, position: Size, tick: Size }

// A day that was run again didn't come out as its diary says.
pub data CameOutDifferently {}

fn Try.new(branch: Branch) -> Try {
  Try {
    fork: branch.fork,
    works: branch.latest.site.land.works,
    end: branch.end(),
    outcome: branch.latest.outcome(),
  }
}

pub fn Diary.new(day: History) -> Diary {
  Diary {
    tries: day.branches.map(branch => Try.new(branch)),
    position: day.position,
    tick: day.now.tick,
  }
}

fn cost(works: [Work]) -> Int { works.sum(work => work.tool.cost) }

// The least work spent by any try that was carried.
pub fn Diary.best(self) -> Int? {
  @tries.filter(attempt => attempt.outcome == :carried).map(attempt => cost(attempt.works)).min()
}

// Runs every try again. Each shares its past with its parent, so this takes no more time or memory
// than playing them did.
pub fn Diary.relive(self, source: River) -> History {
  var day = History.new(source)
  for attempt in @tries {
    if attempt.fork is some(fork) { start_branch(edit day, fork) }
    attempt.play_to(edit day, attempt.end)
    if Try.new(day.branch()) != attempt { fail CameOutDifferently {} }
  }

  day.switch_to(@position)
  day.seek(@tick)
  day
}

// The new branch starts without the work that its parent did at that tick, which it may not have
// kept.
fn start_branch(edit day: History, fork: Fork) {
  day.switch_to(fork.parent)
  day.seek(fork.tick)
  day.branch_off()
  for work in day.now.site.land.works.filter(done => done.tick == fork.tick) {
    day.take_back(work.tile) catch _ { fail CameOutDifferently {} }
  }
}

// Runs `day` on to this tick, and does the work that falls due on the way.
fn Try.play_to(self, edit day: History, tick: Size) {
  done = day.now.site.land.works.size
  for work in @works[done..].filter(later => later.tick <= tick) {
    day.seek(work.tick)
    day.shape(work.tool, work.tile) catch _ { fail CameOutDifferently {} }
  }

  day.seek(tick)
}
