// One climb, and the rules for changing it. Other modules can't write its fields.
import unicode
import server/store
import ./people { Name }
import ./rejection { Rejection }
import ./route { Route, Slots, is_changed, is_replaced }
import ./wall { Changes, HoldId, Slot }

const max_editors = 20

pub type ClimbId = distinct Int
pub type Version = Int where it >= 1
pub type Title = Text where is_title(it)

// A title ends a line that other people's tablets read, so it can't have a line break in it.
fn is_title(text: Str) -> Bool {
  1 <= text.size <= 100
    and not text.char_list().any(c => c.is_unsafe_to_print() and not is_direction_mark(c))
}

fn is_direction_mark(c: Char) -> Bool { c is '\u{200e}' | '\u{200f}' | '\u{61c}' }

// This rule can't go in Title, since one that's already saved may be blank, and still has to load.
pub type NewTitle = Title where is_visible(it)

fn is_visible(text: Str) -> Bool {
  text.char_list().any(c => not c.is_space() and not unicode.is_default_ignorable(c))
}

pub type Climb {
  pub readonly title: Title,
  pub readonly author: Name,
  pub readonly editors: List<Name> = [],

  // The version goes up whenever the staff change the route, or a member changes what's chosen.
  pub readonly version: Version = 1,
  pub readonly route: Route,

  // The same holds, as they were when a member last chose them.
  pub readonly chosen: Slots,
}
  claim @chosen.size == @route.slots.size
  claim every i in 0..@chosen.size { @chosen[i].id == @route.slots[i].id }
  claim every slot in @chosen { slot.hold is not none }

pub Climb is store.Row

pub fn Climb.new(title: Title, author: Name, take route: Route) -> Climb {
  proved require route.is_whole()

  Climb { title, author, chosen: route.slots, route }
}

// The holds that have been moved, turned or removed since they were chosen, as they were then.
pub fn Climb.changed_holds(self) -> List<Slot> {
  @chosen.filter(slot => not @route.slots.has(slot))
}

// This is the next version of `was`, in which those holds are different, and nothing else is.
pub spec fn Climb.is_recheck_of(self, was: Climb, changes: Changes) -> Bool {
  @version == was.version + 1
    and is_changed(was.route.slots, changes, @route.slots)
    and (@title, @author, @editors, @chosen) == (was.title, was.author, was.editors, was.chosen)
}

// Rechecks the climb after the staff have changed some of its holds.
pub fn Climb.recheck(edit self, changes: Changes) {
  claim @is_recheck_of(old self, changes)
  claim @route.ids() == (old @route).ids()
  claim every slot in @route.slots {
    if changes.get(slot.id) is some(hold) {
      slot.hold == hold
    } else {
      (old @route).slots.has(slot)
    }
  }

  @route = Route(@route.slots.map(slot => slot.after(changes)))
  @version += 1
}

// ## Editing together

pub fn Climb.invite(edit self, member: Name, editor: Name) {
  if member != @author { fail Rejection.forbidden }
  if editor == @author or @editors.has(editor) { return }
  if @editors.size >= max_editors { fail Rejection.full }
  @editors.push(editor)
}

pub fn Climb.uninvite(edit self, member: Name, editor: Name) {
  if member != @author { fail Rejection.forbidden }
  @editors.retain(each => each != editor)
}

// Gives the climb the holds that a member chose while looking at version `seen`. That accepts each
// of them as it now is, so an editor may not do it while the author has a changed hold to look at.
pub fn Climb.revise(edit self, member: Name, seen: Version, take route: Route) {
  proved require route.is_whole()

  // **Edits.** An edit goes through exactly when it's made to the latest version, by the author or
  // by an editor of a climb whose holds are all as they were chosen.
  spec is_untouched = old @chosen == old @route.slots
  spec is_allowed = member == old @author or ((old @editors).has(member) and is_untouched)
  claim succeeds == (is_allowed and seen == old @version)
  claim if succeeds { @route.slots == old route.slots and @chosen == @route.slots }

  // If it changes anything, any other edit that was made to the same version is then refused.
  claim (@version > old @version) == (@route.slots != old @route.slots or @chosen != old @chosen)

  if member != @author {
    if not @editors.has(member) { fail Rejection.forbidden }
    if @chosen != @route.slots { fail Rejection.needs_author }
  }

  if seen != @version { fail Rejection.stale }
  if route.slots != @route.slots or route.slots != @chosen { @version += 1 }
  @chosen = route.slots
  @route = route
}

// ## Substitutes

// The hold `replaced` is one of the climb's, and isn't as it was chosen. `substitute` isn't one.
pub spec fn Climb.has_room_for(self, substitute: HoldId, replaced: HoldId) -> Bool {
  not @route.includes(substitute)
    and any slot in @chosen { slot.id == replaced and not @route.slots.has(slot) }
}

// This is the next version of `was`, with `substitute` chosen in the place of one hold. Any other
// changed holds still wait for the author.
pub spec fn Climb.has_accepted(self, was: Climb, replaced: HoldId, substitute: Slot) -> Bool {
  @version == was.version + 1
    and is_replaced(was.route.slots, replaced, substitute, @route.slots)
    and is_replaced(was.chosen, replaced, substitute, @chosen)
    and (@title, @author, @editors) == (was.title, was.author, was.editors)
}

pub fn Climb.accept(edit self, member: Name, seen: Version, replaced: HoldId, substitute: Slot) {
  proved require substitute.hold is not none
  claim succeeds
    == (member == old @author
      and seen == old @version
      and (old self).has_room_for(substitute.id, replaced))
  claim if succeeds { @has_accepted(old self, replaced, substitute) }

  if member != @author { fail Rejection.forbidden }
  if seen != @version { fail Rejection.stale }
  if not @changed_holds().any(slot => slot.id == replaced) { fail Rejection.unchanged }
  if @route.has(substitute.id) { fail Rejection.repeated }

  @chosen = @chosen.map(slot => if slot.id == replaced { substitute } else { slot })
  @route = @route.replacing(replaced, substitute)
  @version += 1
}
