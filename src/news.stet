// The order in which holds and climbs last changed. Each is listed once, under its latest change,
// so a viewer who falls behind skips ahead and needs no queue.
import server/store
import ./climb { ClimbId }
import ./wall { HoldId }

pub type Subject = hold(HoldId) | climb(ClimbId)

// Changes are numbered from 1.
pub type Stamp = Size

pub type News {
  pub readonly latest: Stamp = 0,
  subjects: store.Table<Stamp, Subject> = store.Table(),
  stamps: store.Table<(Text, Int), Stamp> = store.Table(),
}

pub News is store.Tables

pub fn News.new() -> News { News {} }

fn key_of(subject: Subject) -> (Text, Int) {
  match subject {
    :hold(id) => ("hold", Int(id))
    :climb(id) => ("climb", Int(id))
  }
}

// When it was last announced, or 0 if it never was.
pub fn News.stamp_of(self, subject: Subject) -> Stamp { @stamps.get(key_of(subject)) else 0 }

// The two tables agree, and the last entry is the latest.
pub spec fn News.is_valid(self) -> Bool {
  (every subject: Subject {
    if @stamps.row(key_of(subject)) is some(stamp) { @subjects.row(stamp) == subject }
  })
    and (every stamp: Stamp {
      if @subjects.row(stamp) is some(subject) {
        @stamp_of(subject) == stamp and 1 <= stamp <= @latest
      }
    })
    and (@latest == 0 or @subjects.row(@latest) is not none)
}

// Whatever has been announced since `earlier` comes after all that had been by then.
pub spec fn News.continues(self, earlier: News) -> Bool {
  @latest >= earlier.latest and every subject: Subject {
    @stamp_of(subject) == earlier.stamp_of(subject) or @stamp_of(subject) > earlier.latest
  }
}

pub fn News.announce_all(edit self, changed: [Subject]) {
  claim if (old self).is_valid() { @is_valid() }
  claim @continues(old self)
  claim every subject in changed { @stamp_of(subject) > old @latest }

  for subject in changed { @announce(subject) }
}

fn News.announce(edit self, subject: Subject) {
  claim if (old self).is_valid() { @is_valid() }
  claim @latest == old @latest + 1
  claim every each: Subject {
    @stamp_of(each) == if each == subject { @latest } else { (old self).stamp_of(each) }
  }

  key = key_of(subject)
  if @stamps.get(key) is some(earlier) { @subjects.remove(earlier) }
  @latest += 1
  @stamps.put(key, @latest)
  @subjects.insert(@latest, subject)
}

// Returns the entries that come next, in order.
pub fn News.after(self, stamp: Stamp, limit: Size) -> List<(Stamp, Subject)> {
  claim every (at, subject) in result {
    at > stamp and if @is_valid() { at == @stamp_of(subject) and at <= @latest }
  }

  // None is passed over.
  claim if @is_valid() and result.last() is some((end, _)) {
    every subject: Subject {
      if stamp < @stamp_of(subject) <= end {
        any entry in result { entry.1 == subject }
      }
    }
  }

  claim if @is_valid() and stamp < @latest and limit > 0 { result.size > 0 }

  @subjects.all().after(stamp).limit(limit).to_list()
}
