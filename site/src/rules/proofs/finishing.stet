// Lemmas about finishing orders, for the proofs of the search and the planner.
part of finishing

// Each wafer that's inside `easier` is in the same chamber in `harder`, at the same step or the one
// before. So `easier` may have fewer wafers inside.
pub spec fn is_no_harder(easier: Layout, harder: Layout) -> Bool {
  easier.routes == harder.routes and every wafer in 0..easier.wafer_count() {
    if easier.is_inside(wafer) {
      easier.place(wafer) == harder.place(wafer)
        and harder.stages[wafer] <= easier.stages[wafer] <= harder.stages[wafer] + 1
    }
  }
}

// This is why the search's shortcuts lose nothing. The easier layout copies the harder one's moves,
// and skips those that it doesn't need.
pub proof fn easier_can_finish(easier: Layout, harder: Layout) {
  require is_no_harder(easier, harder) and can_finish(harder)
  claim can_finish(easier)
  decreases harder.moves_left()

  prove every wafer in 0..harder.wafer_count() {
    if harder.is_inside(wafer) and harder.can_move(wafer) and can_finish(harder.after(wafer)) {
      can_finish(easier)
    }
  } by {
    if easier.is_inside(wafer) and easier.stages[wafer] == harder.stages[wafer] {
      easier_can_finish(easier.after(wafer), harder.after(wafer))
    } else {
      easier_can_finish(easier, harder.after(wafer))
    }
  }
}

// Once there's no finishing order, no move brings one back, and nor does loading another wafer.
pub proof fn no_move_rescues(layout: Layout, wafer: Size) {
  require layout.can_move(wafer) and not can_finish(layout)
  claim not can_finish(layout.after(wafer))

  if not layout.is_inside(wafer) and can_finish(layout.after(wafer)) {
    easier_can_finish(layout, layout.after(wafer))
  }
}

pub proof fn lone_wafer_can_finish(layout: Layout, wafer: Size) {
  require every other in 0..layout.wafer_count() { other == wafer or not layout.is_inside(other) }
  claim can_finish(layout)
  decreases layout.moves_left()

  if layout.is_inside(wafer) { lone_wafer_can_finish(layout.after(wafer), wafer) }
}

// The order's moves can all be made by wafers that are inside, and turn `start` into `end`.
pub spec fn reaches(start: Layout, order: [Size], end: Layout) -> Bool {
  wafer = order.first() else return start == end
  start.is_inside(wafer) and start.can_move(wafer) and reaches(start.after(wafer), order[1..], end)
}

pub proof fn reaches_further(start: Layout, order: [Size], end: Layout, wafer: Size) {
  require reaches(start, order, end) and end.is_inside(wafer) and end.can_move(wafer)
  claim reaches(start, order + [wafer], end.after(wafer))

  if order.size > 0 {
    reaches_further(start.after(order[0]), order[1..], end, wafer)
  }
}

pub proof fn orders_join(start: Layout, order: [Size], middle: Layout, rest: [Size]) {
  require reaches(start, order, middle) and finishes(middle, rest)
  claim finishes(start, order + rest)

  if order.size > 0 { orders_join(start.after(order[0]), order[1..], middle, rest) }
}
