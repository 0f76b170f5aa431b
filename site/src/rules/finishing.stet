// What counts as a finishing order, and what it means for there to be none.
import ./layout { Layout }

part proofs/finishing

// An order names the wafer to move at each turn. It finishes if each of those is inside the tool
// and has somewhere to go when its turn comes, and no wafer is left inside at the end.
pub spec fn finishes(layout: Layout, order: [Size]) -> Bool {
  wafer = order.first()
    else return every other in 0..layout.wafer_count() { not layout.is_inside(other) }

  layout.is_inside(wafer) and layout.can_move(wafer) and finishes(layout.after(wafer), order[1..])
}

pub fn is_finishing_order(start: Layout, order: [Size]) -> Bool {
  claim result == finishes(start, order)

  var layout = start
  for turn, wafer in order {
    invariant finishes(start, order) == finishes(layout, order[turn..])

    if not layout.is_inside(wafer) or not layout.can_move(wafer) { return false }
    layout = layout.after(wafer)
  }

  layout.is_empty()
}

// Whether there's any finishing order. It tries every move at every turn, with none of the search's
// shortcuts.
pub spec fn can_finish(layout: Layout) -> Bool {
  decreases layout.moves_left()

  (every wafer in 0..layout.wafer_count() { not layout.is_inside(wafer) })
    or any wafer in 0..layout.wafer_count() {
      layout.is_inside(wafer) and layout.can_move(wafer) and can_finish(layout.after(wafer))
    }
}

// So where `can_finish` is false, no order at all finishes.
pub proof fn order_shows_can_finish(layout: Layout, order: [Size]) {
  require finishes(layout, order)
  claim can_finish(layout)

  if order.size > 0 { order_shows_can_finish(layout.after(order[0]), order[1..]) }
}
