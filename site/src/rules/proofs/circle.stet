// Lemmas for why following who waits for whom finds every circle.
part of circle

// Different wafers, each of which but the last waits for the next.
spec fn is_chain(layout: Layout, chain: [Size]) -> Bool {
  chain.size > 0
    and chain.all_distinct(wafer => Int(wafer))
    and (every wafer in chain { layout.is_inside(wafer) })
    and every at in 0..chain.size - 1 { waits_for(layout, chain[at], chain[at + 1]) }
}

// Each wafer in the group waits for another in the group.
spec fn is_closed(layout: Layout, group: [Size]) -> Bool {
  every wafer in group {
    layout.is_inside(wafer) and blocker_of(layout, wafer) is some(other) and group.has(other)
  }
}

// A closed group has all of a circle, or none of it.
proof fn circle_is_all_in(layout: Layout, wafers: [Size], group: [Size], member: Size) {
  require is_circle(layout, wafers) and wafers.has(member) and group.has(member)
  require is_closed(layout, group)
  claim every wafer in wafers { group.has(wafer) }

  if wafers.find(member) is some(from) {
    prove every to in 0..wafers.size { group.has(wafers[to]) } by {
      group_goes_round(layout, wafers, group, from, to)
    }
  }
}

proof fn group_goes_round(layout: Layout, wafers: [Size], group: [Size], from: Int, to: Int) {
  require is_circle(layout, wafers) and 0 <= from < wafers.size and 0 <= to < wafers.size
  require is_closed(layout, group) and group.has(wafers[from])
  claim group.has(wafers[to])
  decreases if from <= to { to - from } else { to + wafers.size - from }

  if from != to {
    next = if from + 1 == wafers.size { 0 } else { from + 1 }
    group_goes_round(layout, wafers, group, next, to)
  }
}

proof fn chain_comes_round(layout: Layout, chain: [Size]) {
  require is_chain(layout, chain)
  require every hop: Hop { not layout.can_move(hop) }
  claim has_circle(layout)
  decreases layout.wafer_count() - chain.size

  pigeonhole_in_range(chain, wafer => Int(wafer), 0, layout.wafer_count())
  if blocker_of(layout, chain[chain.size - 1]) is some(blocker) {
    if chain.find(blocker) is some(at) {
      prove is_circle(layout, chain[at..])
    } else {
      chain_comes_round(layout, chain + [blocker])
    }
  }
}
