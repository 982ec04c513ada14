// Searches a climb's holds for a chain. The first slot is the start and the last is the finish. A
// chain lists positions among the slots.
import ./wall { Slot, Span, max_span }

// ## What it means to reach

// Both holds are on the wall, and no further apart than `span`.
pub spec fn is_move(from: Slot, to: Slot, span: Int) -> Bool {
  from.hold is some(a) and to.hold is some(b) and {
    across = a.point.x - b.point.x
    up = a.point.y - b.point.y
    across * across + up * up <= span * span
  }
}

// The chain goes from the start to the finish, and each of its moves is within `span`.
pub spec fn is_chain(slots: [Slot], chain: [Size], span: Int) -> Bool {
  chain.size >= 2
    and chain[0] == 0
    and chain[chain.size - 1] == slots.size - 1
    and (every i in 0..chain.size { chain[i] < slots.size })
    and every i in 1..chain.size { is_move(slots[chain[i - 1]], slots[chain[i]], span) }
}

pub spec fn has_no_chain(slots: [Slot], span: Int) -> Bool {
  every chain: List<Size> { not is_chain(slots, chain, span) }
}

// `needed` is the shortest span that has a chain, or none if no span has one.
pub spec fn needs(slots: [Slot], needed: Span?) -> Bool {
  every span: Span {
    has_no_chain(slots, span) == not (needed is some(shortest) and shortest <= span)
  }
}

// With the longest span, the start is one move from the finish.
pub proof fn ends_make_a_chain(slots: [Slot]) {
  require 2 <= slots.size <= 1 << 48
  claim if slots[0].hold is not none and slots[slots.size - 1].hold is not none {
    is_chain(slots, [0, slots.size - 1], max_span)
  }
}

// ## Searching

fn is_within(from: Slot, to: Slot, span: Span) -> Bool {
  claim result == is_move(from, to, span)

  from.hold is some(a) and to.hold is some(b) and a.point.squared_distance(b.point) <= span * span
}

// A hold is linked once the search has found a way from it to the finish.
spec fn is_linked(next: [Size?], at: Int) -> Bool {
  0 <= at < next.size and (at == next.size - 1 or next[at] is not none)
}

// Each link is a move to a hold that's linked too.
spec fn links_are_moves(slots: [Slot], next: [Size?], span: Int) -> Bool {
  next.size == slots.size and every from in 0..slots.size {
    if next[from] is some(to) {
      is_linked(next, to) and is_move(slots[from], slots[to], span)
    }
  }
}

// Every hold that's one move from `to` is linked.
spec fn is_explored(slots: [Slot], next: [Size?], to: Int, span: Int) -> Bool {
  0 <= to < slots.size and every from in 0..slots.size {
    if is_move(slots[from], slots[to], span) { is_linked(next, from) }
  }
}

// Searches breadth first from the finish until it meets the start. Returns, for each hold that it
// came to, the next hold on the way to the finish.
fn link_to_finish(slots: [Slot], span: Span) -> List<Size?> {
  require slots.size >= 2
  claim links_are_moves(slots, result, span)
  claim is_linked(result, 0) or has_no_chain(slots, span)

  finish: Size = slots.size - 1
  var next: List<Size?> = List.filled(slots.size, none)
  var queue: List<Size> = [finish], done: Size = 0
  while done < queue.size {
    invariant links_are_moves(slots, next, span) and done <= queue.size
    invariant every at in queue { is_linked(next, at) }
    invariant every at in 0..slots.size {
      if is_linked(next, at) { queue.has(at) }
    }

    invariant every i in 0..done { is_explored(slots, next, queue[i], span) }

    if next[0] is not none { return next }
    to = queue[done]
    for from in 0..finish {
      if next[from] is none and is_within(slots[from], slots[to], span) {
        next[from] = to
        queue.push(from)
      }
    }

    done += 1
  }

  // Every linked hold has been explored. So working back from the finish, each hold of any chain is
  // linked, and a start that isn't has no chain.
  prove every chain: List<Size> {
    if is_chain(slots, chain, span) { is_linked(next, 0) }
  }

  next
}

// Returns a chain with the fewest moves.
pub fn find_chain(slots: [Slot], span: Span) -> List<Size>? {
  require slots.size >= 2
  claim if result is some(chain) { is_chain(slots, chain, span) } else { has_no_chain(slots, span) }

  next = link_to_finish(slots, span)
  if next[0] is none { return none }

  var chain: List<Size> = [0], at: Size = 0
  while next[at] is some(to) {
    invariant is_linked(next, at)
      and chain.size >= 1
      and chain[0] == 0
      and chain[chain.size - 1] == at

    chain.push(to)
    at = to
  }

  chain
}

// The shortest span that a climb can be done with, and a chain that shows it.
pub data Crux { span: Span, chain: List<Size> }

// There's no crux if no span is enough, because the start or the finish is gone.
pub spec fn is_crux(slots: [Slot], found: Crux?) -> Bool {
  crux = found else return has_no_chain(slots, max_span)
  is_chain(slots, crux.chain, crux.span) and (crux.span == 0 or has_no_chain(slots, crux.span - 1))
}

pub fn find_crux(slots: [Slot]) -> Crux? {
  require slots.size >= 2
  claim is_crux(slots, result)

  var best = Crux { span: max_span, chain: try find_chain(slots, max_span) }, low: Span = 0
  while low < best.span {
    middle = (low + best.span) / 2
    if find_chain(slots, middle) is some(chain) {
      best = Crux { span: middle, chain }
    } else {
      low = middle + 1
    }
  }

  best
}
