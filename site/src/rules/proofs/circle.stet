// Lemmas for why following who waits for whom finds every circle.
part of circle

spec fn are_distinct_and_inside(layout: Layout, wafers: [Size]) -> Bool {
  wafers.all_distinct(wafer => Int(wafer)) and every wafer in wafers { layout.is_inside(wafer) }
}

// If the last wafer waited for any but the first, a smaller group would be closed.
proof fn chain_comes_round(layout: Layout, wafers: List<Size>) {
  require is_circle(layout, wafers) and are_distinct_and_inside(layout, wafers)
  require is_chain(layout, wafers) and not has_choice(layout, wafers)
  require wafers.size <= Size.max_items()
  claim is_ring(layout, wafers)

  spec last = wafers[wafers.size - 1]
  prove every from in 0..wafers.size {
    if is_in_way(layout, wafers[from], last, layout.next_places(last)[0]) { from == 0 }
  } by {
    prove every at in from..wafers.size { is_held_by(layout, wafers[at], wafers[from..]) }

    prove is_within(wafers, wafers[from..])
  }
}

// A closed group is a circle, or else has a smaller closed group in it.
proof fn closed_group_has_circle(layout: Layout, group: [Size]) {
  require is_closed(layout, group) and group.size <= Size.max_items()
  claim has_circle(layout)
  decreases members_below(group, layout.wafer_count())

  prove every smaller: List<Size> {
    if is_closed(layout, smaller) and is_within(smaller, group) and not is_within(group, smaller) {
      has_circle(layout)
    }
  } by {
    closed_group_has_circle(layout, smaller)
  }
}

spec fn members_below(group: [Size], limit: Size) -> Int {
  claim result >= 0

  if limit == 0 { 0 } else { members_below(group, limit - 1) + Int(group.has(limit - 1)) }
}
