// What counts as a finishing order. The search only proposes one, and the check here decides.
import ./layout { Layout }

// An order names the wafer to move at each turn. It finishes if each of those is inside the tool
// and has somewhere to go when its turn comes, and no wafer is left inside at the end.
pub spec fn finishes(layout: Layout, order: [Size]) -> Bool {
  wafer = order.first()
    else return every other in 0..layout.wafer_count() { not layout.is_inside(other) }

  layout.is_inside(wafer) and layout.can_move(wafer) and finishes(layout.after(wafer), order[1..])
}

pub fn is_finishing_order(start: Layout, order: [Size]) -> Bool {
  claim result == finishes(start, order)

  var layout = start
  for turn, wafer in order {
    invariant finishes(start, order) == finishes(layout, order[turn..])

    if not layout.is_inside(wafer) or not layout.can_move(wafer) { return false }
    layout = layout.after(wafer)
  }

  layout.is_empty()
}
