// What counts as a finishing order, and what it means for there to be none.
import ./layout { Hop, Layout }

part proofs/finishing

// An order is a list of moves. It finishes if each is of a wafer that's inside the tool, and can be
// made when its turn comes, and no wafer is left inside at the end.
pub spec fn finishes(layout: Layout, order: [Hop]) -> Bool {
  hop = order.first()
    else return every other in 0..layout.wafer_count() { not layout.is_inside(other) }

  layout.is_inside(hop.wafer) and layout.can_move(hop) and finishes(layout.after(hop), order[1..])
}

pub fn is_finishing_order(start: Layout, order: [Hop]) -> Bool {
  claim result == finishes(start, order)

  var layout = start
  for turn, hop in order {
    invariant finishes(start, order) == finishes(layout, order[turn..])

    if not layout.is_inside(hop.wafer) or not layout.can_move(hop) { return false }
    layout = layout.after(hop)
  }

  layout.is_empty()
}

// Whether there's any finishing order. It tries every move to every listed chamber at every turn,
// with none of the search's shortcuts.
pub spec fn can_finish(layout: Layout) -> Bool {
  decreases layout.moves_left()

  (every wafer in 0..layout.wafer_count() { not layout.is_inside(wafer) }) or any hop: Hop {
    layout.is_inside(hop.wafer) and layout.can_move(hop) and can_finish(layout.after(hop))
  }
}

// So where `can_finish` is false, no order at all finishes.
pub proof fn order_shows_can_finish(layout: Layout, order: [Hop]) {
  require finishes(layout, order)
  claim can_finish(layout)

  if order.size > 0 { order_shows_can_finish(layout.after(order[0]), order[1..]) }
}
