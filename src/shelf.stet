// A river's day. One from the saved game stays on the shelf until the player goes back to it, since
// running it again takes as long as playing it did.
import ./diary { Diary }
import ./history { History }
import ./river { River }

pub data Shelved { source: River, diary: Diary }

// While it's open a day has its whole history, and on the shelf it has just the diary of that.
pub type Day = open(History) | shelved(Frozen<Shelved>)

// Where the player is in a day. Branches are numbered from 1, once there's more than one.
pub data Place { tick: Size, branch_number: Size?, work_left: Int }

// A day that was never begun has nothing to run again.
pub fn Day.saved(source: River, saved: Diary) -> Day {
  if saved == diary.blank { return :open(History.new(source)) }
  :shelved(Frozen.of(Shelved { source, diary: saved }))
}

pub fn Day.source(self) -> read River {
  match self {
    :open(history) => history.now.river.value
    :shelved(kept) => kept.source
  }
}

pub fn Day.diary(self) -> Diary {
  match self {
    :open(history) => Diary.new(history)
    :shelved(kept) => kept.diary
  }
}

pub fn Day.place(self) -> Place {
  match self {
    :open(history) => Place {
      tick: history.now.tick,
      branch_number: if history.branches.size > 1 { history.position + 1 } else { none },
      work_left: history.now.site.land.work_left(),
    }
    :shelved(kept) => Place {
      tick: kept.diary.tick,
      branch_number: if kept.diary.branches.size > 1 { kept.diary.position + 1 } else { none },
      work_left: kept.source.budget - kept.diary.spent_by_shown_tick(),
    }
  }
}

// Takes the day off the shelf.
pub fn Day.opened(self) -> History {
  match self {
    :open(history) => history
    :shelved(kept) => kept.diary.relive(kept.source)
  }
}
