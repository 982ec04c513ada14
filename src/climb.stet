// One climb, and the rules for changing it. Other modules can't write its fields.
import server/store
import ./people { Name }
import ./route { Route }

pub type ClimbId = distinct Int
pub type Title = Text where is_title(it)

// A title ends a line that other people's tablets read, so it can't have a line break in it.
fn is_title(text: Str) -> Bool {
  1 <= text.size <= 100 and not text.char_list().any(c => c.is_unsafe_to_print())
}

pub type Climb { pub readonly title: Title, pub readonly author: Name, pub readonly route: Route }

pub Climb is store.Row

pub fn Climb.new(title: Title, author: Name, take route: Route) -> Climb {
  Climb { title, author, route }
}
