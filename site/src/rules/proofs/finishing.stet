// Lemmas about finishing orders, for the proofs of the search and the planner.
part of finishing

// Each wafer that's inside `easier` is in the same chamber in `harder`, at the same step. So
// `easier` may have fewer wafers inside.
pub spec fn is_no_harder(easier: Layout, harder: Layout) -> Bool {
  easier.routes == harder.routes and every wafer in 0..easier.wafer_count() {
    if easier.is_inside(wafer) {
      easier.place(wafer) == harder.place(wafer) and easier.stages[wafer] == harder.stages[wafer]
    }
  }
}

// The easier layout copies the harder one's moves, and skips those that it doesn't need.
proof fn easier_can_finish(easier: Layout, harder: Layout) {
  require is_no_harder(easier, harder) and can_finish(harder)
  claim can_finish(easier)
  decreases harder.moves_left()

  prove every hop: Hop {
    if harder.is_inside(hop.wafer) and harder.can_move(hop) and can_finish(harder.after(hop)) {
      can_finish(easier)
    }
  } by {
    if easier.is_inside(hop.wafer) {
      easier_can_finish(easier.after(hop), harder.after(hop))
    } else {
      easier_can_finish(easier, harder.after(hop))
    }
  }
}

// Once there's no finishing order, no move brings one back, and nor does loading another wafer.
pub proof fn no_move_rescues(layout: Layout, hop: Hop) {
  require layout.can_move(hop) and not can_finish(layout)
  claim not can_finish(layout.after(hop))

  if not layout.is_inside(hop.wafer) and can_finish(layout.after(hop)) {
    easier_can_finish(layout, layout.after(hop))
  }
}

pub proof fn lone_wafer_can_finish(layout: Layout, wafer: Size) {
  require every other in 0..layout.wafer_count() { other == wafer or not layout.is_inside(other) }
  claim can_finish(layout)
  decreases layout.moves_left()

  if layout.is_inside(wafer) {
    lone_wafer_can_finish(layout.after(Hop(wafer, layout.next_places(wafer)[0])), wafer)
  }
}

// The order's moves can all be made by wafers that are inside, and turn `start` into `end`.
pub spec fn reaches(start: Layout, order: [Hop], end: Layout) -> Bool {
  hop = order.first() else return start == end
  start.is_inside(hop.wafer) and start.can_move(hop) and reaches(start.after(hop), order[1..], end)
}

pub proof fn reaches_further(start: Layout, order: [Hop], end: Layout, hop: Hop) {
  require reaches(start, order, end) and end.is_inside(hop.wafer) and end.can_move(hop)
  claim reaches(start, order + [hop], end.after(hop))

  if order.size > 0 { reaches_further(start.after(order[0]), order[1..], end, hop) }
}

pub proof fn orders_join(start: Layout, order: [Hop], middle: Layout, rest: [Hop]) {
  require reaches(start, order, middle) and finishes(middle, rest)
  claim finishes(start, order + rest)

  if order.size > 0 { orders_join(start.after(order[0]), order[1..], middle, rest) }
}
