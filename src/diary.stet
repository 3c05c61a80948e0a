// What has to be saved of a day at one river. A world always has the same future unless the land is
// changed, so each branch's work is enough to run it again.
import ./history { Branch, Fork, History }
import ./land { Land, Work }
import ./river { River }
import ./world { Outcome }

// One branch. `works` starts at dawn, and leaves out whatever was taken back.
pub data Try { fork: Fork?, works: List<Work>, end: Size, outcome: Outcome? }

// The player was looking at `tick` of the try at `position`.
pub data Diary { tries: List<Try>, position: Size, tick: Size }

// The diary of a day that hasn't begun.
pub const blank = Diary {
  tries: [Try { fork: none, works: [], end: 0, outcome: none }],
  position: 0,
  tick: 0,
}

// A day that was run again didn't come out as its diary says.
pub data CameOutDifferently {}

fn Try.new(branch: Branch) -> Try {
  Try {
    fork: branch.fork,
    works: branch.latest.site.land.works,
    end: branch.end(),
    outcome: branch.latest.outcome(),
  }
}

pub fn Diary.new(day: History) -> Diary {
  Diary {
    tries: day.branches.map(branch => Try.new(branch)),
    position: day.position,
    tick: day.now.tick,
  }
}

pub spec fn Try.spent(self) -> Int { @works.sum(work => work.tool.cost) }

fn cost(works: [Work]) -> Int { works.sum(work => work.tool.cost) }

// The try that the player was looking at.
pub fn Diary.shown(self) -> read Try { @tries[@position] }

// The work that had been spent by the moment that the player was looking at.
pub fn Diary.spent(self) -> Int { cost(@shown().works_before(@tick + 1)) }

// The least work spent by any try that was carried.
pub fn Diary.best(self) -> Int? {
  claim (result is none) == every attempt in @tries { attempt.outcome != :carried }
  claim if result is some(least) {
    (any attempt in @tries { attempt.outcome == :carried and attempt.spent() == least })
      and every attempt in @tries { attempt.outcome != :carried or least <= attempt.spent() }
  }

  @tries.filter(attempt => attempt.outcome == :carried).map(attempt => cost(attempt.works)).min()
}

// Checks all that can be checked without running a day.
pub fn Diary.keeps_the_rules(self, source: River) -> Bool {
  claim if result {
    every attempt in @tries { attempt.spent() <= source.budget }
  }

  dawn = source.land()
  @tries.get(@position) is some(shown)
    and @tick <= shown.end
    and @tries.all(attempt => attempt.could_be_worked(dawn))
    and every at, attempt in @tries { attempt.could_follow(@tries[..at]) }
}

// The work is in order, and each piece suits the ground and can be paid for.
fn Try.could_be_worked(self, dawn: Land) -> Bool {
  claim if result { @spent() <= dawn.budget }

  var ground = dawn
  for work in @works {
    ground.shape(work.tool, work.tile, work.tick) catch _ { return false }
  }

  ground.works == @works and (@works.map(work => work.tick) + [@end]).is_sorted()
}

// A try that has a parent leaves it before its end, and has the same work until then.
fn Try.could_follow(self, earlier: [Try]) -> Bool {
  fork = @fork else return true
  earlier.get(fork.parent) is some(parent)
    and fork.tick < parent.end
    and fork.tick <= @end
    and @works_before(fork.tick) == parent.works_before(fork.tick)
}

fn Try.works_before(self, tick: Int) -> List<Work> { @works.filter(work => work.tick < tick) }

// The first tick at which the two tries' work differs, or one of them ends.
fn Try.parting_tick(self, other: Try) -> Size {
  var alike = 0
  while @works.get(alike) is some(work) and other.works.get(alike) == work { alike += 1 }
  min(@works.get(alike)?.tick else @end, other.works.get(alike)?.tick else other.end)
}

// Runs every try again. Each starts from the earlier one that shares the most of its past, so this
// takes no more time or memory than playing them did, even if their parent has been forgotten.
pub fn Diary.relive(self, source: River) -> History {
  require @keeps_the_rules(source)

  // Whatever the diary says, every moment is at this river, whose budget binds it.
  claim if succeeds { result.now.river.value == source }
  claim if succeeds {
    every branch in result.branches {
      branch.latest.site.land.works.sum(work => work.tool.cost) <= source.budget
    }
  }

  var day = History.new(source)
  for at, attempt in @tries {
    invariant day.now.river.value == source

    if @tries[..at].find_max_by(earlier => attempt.parting_tick(earlier)) is some(closest) {
      day.switch_to(closest)
      day.seek(attempt.parting_tick(@tries[closest]))
      start_branch(edit day, attempt.fork)
    }

    attempt.play_to(edit day, attempt.end)
    if Try.new(day.branch()) != attempt { fail CameOutDifferently {} }
  }

  day.switch_to(@position)
  day.seek(@tick)
  day
}

// The new branch starts without the work that the old one did at this tick, which it may not share.
fn start_branch(edit day: History, fork: Fork?) {
  claim day.now.river == (old day).now.river

  day.branch_off(fork)
  for work in day.now.site.land.works.filter(done => done.tick == day.now.tick) {
    day.take_back(work.tile) catch _ { fail CameOutDifferently {} }
  }
}

// Runs `day` on to this tick, and does the work that falls due on the way.
pub fn Try.play_to(self, edit day: History, tick: Size) {
  claim day.now.river == (old day).now.river

  done = day.now.site.land.works.size
  for work in @works[done..].filter(later => later.tick <= tick) {
    day.seek(work.tick)
    day.shape(work.tool, work.tile) catch _ { fail CameOutDifferently {} }
  }

  day.seek(tick)
  if day.now.tick != tick { fail CameOutDifferently {} }
}
