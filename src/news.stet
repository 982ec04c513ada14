// The order in which holds and climbs last changed. Each is listed once, under its latest change,
// so a viewer who falls behind skips ahead and needs no queue.
import server/store
import ./climb { ClimbId }
import ./wall { HoldId }

pub type Subject = hold(HoldId) | climb(ClimbId)

// Changes are numbered from 1.
pub type Stamp = Size

pub type News {
  pub readonly latest: Stamp = 0,
  subjects: store.Table<Stamp, Subject> = store.Table(),
  stamps: store.Table<(Text, Int), Stamp> = store.Table(),
}

pub News is store.Tables

pub fn News.new() -> News { News {} }

pub fn News.announce(edit self, subject: Subject) {
  key: (Text, Int) = match subject {
    :hold(id) => ("hold", Int(id))
    :climb(id) => ("climb", Int(id))
  }

  if @stamps.get(key) is some(earlier) { @subjects.remove(earlier) }
  @latest += 1
  @stamps.put(key, @latest)
  @subjects.insert(@latest, subject)
}

pub fn News.after(self, stamp: Stamp, limit: Size) -> List<(Stamp, Subject)> {
  @subjects.all().after(stamp).limit(limit).to_list()
}
