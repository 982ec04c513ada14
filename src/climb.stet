// One climb, and the rules for changing it. Other modules can't write its fields.
import server/store
import ./people { Name }
import ./route { Route, Slots }
import ./wall { Slot }

pub type ClimbId = distinct Int
pub type Version = Int where it >= 1
pub type Title = Text where is_title(it)

// A title ends a line that other people's tablets read, so it can't have a line break in it.
fn is_title(text: Str) -> Bool {
  1 <= text.size <= 100 and not text.char_list().any(c => c.is_unsafe_to_print())
}

pub type Climb {
  pub readonly title: Title,
  pub readonly author: Name,

  // The version goes up whenever the route changes, whether a member or the staff changed it.
  pub readonly version: Version = 1,
  pub readonly route: Route,

  // The same holds, as they were when a member last chose them.
  pub readonly chosen: Slots,
}

pub Climb is store.Row

pub fn Climb.new(title: Title, author: Name, take route: Route) -> Climb {
  Climb { title, author, chosen: route.slots, route }
}

// The holds that have been moved, turned or removed since they were chosen, as they were then.
pub fn Climb.changed_holds(self) -> List<Slot> {
  @chosen.filter(slot => not @route.slots.has(slot))
}

// Rechecks the climb after the staff have changed one of its holds.
pub fn Climb.follow(edit self, changed: Slot) {
  claim every slot in @route.slots {
    slot == changed or (slot.id != changed.id and (old @route).slots.has(slot))
  }

  @route = @route.replacing(changed.id, changed)
  @version += 1
}
