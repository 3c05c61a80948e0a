// What has to be saved of a day at one river. A world always has the same future unless the land is
// changed, so each branch's work is enough to run it again.
import bytes { Bytes }
import ./history { Branch, Fork, History }
import ./land { Land, Work }
import ./river { River }
import ./world { Outcome }

// What a diary keeps of a branch. `works` starts at dawn, and leaves out whatever was taken back.
pub data SavedBranch { fork: Fork?, works: List<Work>, end: Size, outcome: Outcome? }

// The player was looking at `tick` of the branch at `position`.
pub data Diary { branches: List<SavedBranch>, position: Size, tick: Size }
pub Diary is Bytes { branches as "tries" }  // Saved games have the field under this name.

// The diary of a day that hasn't begun.
pub const blank = Diary {
  branches: [SavedBranch { fork: none, works: [], end: 0, outcome: none }],
  position: 0,
  tick: 0,
}

// A day that was run again didn't come out as its diary says.
pub data CameOutDifferently {}

fn SavedBranch.new(branch: Branch) -> SavedBranch {
  SavedBranch {
    fork: branch.fork,
    works: branch.latest.site.land.works,
    end: branch.end(),
    outcome: branch.latest.outcome(),
  }
}

pub fn Diary.new(history: History) -> Diary {
  Diary {
    branches: history.branches.map(branch => SavedBranch.new(branch)),
    position: history.position,
    tick: history.now.tick,
  }
}

// All the work of a branch. It's only for claims, and is kept apart from `cost`, which they check.
pub spec fn SavedBranch.spent(self) -> Int { @works.sum(work => work.tool.cost) }

fn cost(works: [Work]) -> Int { works.sum(work => work.tool.cost) }

// The branch that the player was looking at.
pub fn Diary.shown(self) -> read SavedBranch { @branches[@position] }

// The work that had been spent by the moment that the player was looking at.
pub fn Diary.spent_by_shown_tick(self) -> Int { cost(@shown().works_before(@tick + 1)) }

// The least work spent by any branch that was carried.
pub fn Diary.best(self) -> Int? {
  claim (result is none) == every branch in @branches { branch.outcome != :carried }
  claim if result is some(least) {
    (any branch in @branches { branch.outcome == :carried and branch.spent() == least })
      and every branch in @branches { branch.outcome != :carried or least <= branch.spent() }
  }

  @branches.filter(branch => branch.outcome == :carried).map(branch => cost(branch.works)).min()
}

// Checks all that can be checked without running a day.
pub fn Diary.keeps_the_rules(self, source: River) -> Bool {
  claim if result {
    every branch in @branches { branch.spent() <= source.budget }
  }

  dawn = source.land()
  @branches.get(@position) is some(shown)
    and @tick <= shown.end
    and @branches.all(branch => branch.could_be_worked(dawn))
    and every at, branch in @branches { branch.could_follow(@branches[..at]) }
}

// The work is in order, and each piece suits the ground and can be paid for.
fn SavedBranch.could_be_worked(self, dawn: Land) -> Bool {
  claim if result { @spent() <= dawn.budget }

  var ground = dawn
  for work in @works {
    ground.shape(work.tool, work.tile, work.tick) catch _ { return false }
  }

  ground.works == @works and (@works.map(work => work.tick) + [@end]).is_sorted()
}

// A branch that has a parent leaves it before its end, and has the same work until then.
fn SavedBranch.could_follow(self, earlier: [SavedBranch]) -> Bool {
  fork = @fork else return true
  earlier.get(fork.parent) is some(parent)
    and fork.tick < parent.end
    and fork.tick <= @end
    and @works_before(fork.tick) == parent.works_before(fork.tick)
}

fn SavedBranch.works_before(self, tick: Int) -> List<Work> {
  @works.filter(work => work.tick < tick)
}

// The first tick at which the two branches' work differs, or one of them ends.
fn SavedBranch.parting_tick(self, other: SavedBranch) -> Size {
  var alike = 0
  while @works.get(alike) is some(work) and other.works.get(alike) == work { alike += 1 }
  min(@works.get(alike)?.tick else @end, other.works.get(alike)?.tick else other.end)
}

// Runs every branch again. Each starts from the earlier one that shares the most of its past, so
// this takes no more time or memory than playing them did, even if their parent has been forgotten.
pub fn Diary.relive(self, source: River) -> History {
  require @keeps_the_rules(source)

  // Whatever the diary says, every moment is at this river, whose budget binds it.
  claim if succeeds { result.now.river.value == source }
  claim if succeeds {
    every branch in result.branches {
      branch.latest.site.land.works.sum(work => work.tool.cost) <= source.budget
    }
  }

  var history = History.new(source)
  for at, saved in @branches {
    invariant history.now.river.value == source

    if @branches[..at].find_max_by(earlier => saved.parting_tick(earlier)) is some(closest) {
      history.switch_to(closest)
      history.seek(saved.parting_tick(@branches[closest]))
      start_branch(edit history, saved.fork)
    }

    saved.play_to(edit history, saved.end)
    if SavedBranch.new(history.branch()) != saved { fail CameOutDifferently {} }
  }

  history.switch_to(@position)
  history.seek(@tick)
  history
}

// The new branch starts without the work that the old one did at this tick, which it may not share.
fn start_branch(edit history: History, fork: Fork?) {
  claim history.now.river == (old history).now.river

  history.branch_off(fork)
  for work in history.now.site.land.works.filter(done => done.tick == history.now.tick) {
    history.take_back(work.tile) catch _ { fail CameOutDifferently {} }
  }
}

// Runs `history` on to this tick, and does the work that falls due on the way.
pub fn SavedBranch.play_to(self, edit history: History, tick: Size) {
  claim history.now.river == (old history).now.river

  done = history.now.site.land.works.size
  for work in @works[done..].filter(later => later.tick <= tick) {
    history.seek(work.tick)
    history.shape(work.tool, work.tile) catch _ { fail CameOutDifferently {} }
  }

  history.seek(tick)
  if history.now.tick != tick { fail CameOutDifferently {} }
}
