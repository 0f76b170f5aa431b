// A deadlock is a circle: a group of wafers in which every chamber that any of them could use next
// holds another of the group, and which contains no smaller such group.
import ./finishing { can_finish, finishes }
import ./layout { Hop, Layout }
import ./tool { Place }

part proofs/circle

pub spec fn is_circle(layout: Layout, wafers: [Size]) -> Bool {
  is_closed(layout, wafers) and every group: List<Size> {
    if is_closed(layout, group) and is_within(group, wafers) { is_within(wafers, group) }
  }
}

spec fn is_closed(layout: Layout, group: [Size]) -> Bool {
  group.size > 0 and every wafer in group { is_held_by(layout, wafer, group) }
}

spec fn is_held_by(layout: Layout, wafer: Size, group: [Size]) -> Bool {
  layout.is_inside(wafer) and every to in layout.next_places(wafer) {
    any other in group { is_in_way(layout, other, wafer, to) }
  }
}

spec fn is_in_way(layout: Layout, other: Size, wafer: Size, to: Place) -> Bool {
  other != wafer and layout.is_inside(other) and layout.place(other) == to
}

spec fn is_within(part: [Size], whole: [Size]) -> Bool {
  every wafer in part { whole.has(wafer) }
}

// Only this file can make a Circle, and the page needs one to announce a deadlock.
pub type Circle { pub readonly layout: Layout, pub readonly wafers: List<Size> }
  claim is_circle(@layout, @wafers) and @wafers.all_distinct(wafer => Int(wafer))
  // Where none has a choice, each wafer waits for the next, and the last for the first.
  claim has_choice(@layout, @wafers) or is_ring(@layout, @wafers)

spec fn has_choice(layout: Layout, wafers: [Size]) -> Bool {
  any wafer in wafers { layout.has_choice(wafer) }
}

spec fn is_ring(layout: Layout, wafers: [Size]) -> Bool {
  is_chain(layout, wafers) and prefers(layout, wafers[wafers.size - 1], wafers[0])
}

spec fn is_chain(layout: Layout, wafers: [Size]) -> Bool {
  every at in 0..wafers.size - 1 { prefers(layout, wafers[at], wafers[at + 1]) }
}

// The first chamber of the wafer's next step is the one that the holder is in.
spec fn prefers(layout: Layout, wafer: Size, holder: Size) -> Bool {
  layout.next_places(wafer)[0] == layout.place(holder)
}

pub fn Circle.has_choice(self) -> Bool {
  claim result == has_choice(@layout, @wafers)

  @wafers.any(wafer => @layout.has_choice(wafer))
}

// The wafers that one of the circle waits for, in the order that its step lists their chambers.
pub fn Circle.holders(self, wafer: Size) -> List<Size> {
  require @wafers.has(wafer)
  claim result.size == @layout.next_places(wafer).size
  claim every at, holder in result {
    @wafers.has(holder) and is_in_way(@layout, holder, wafer, @layout.next_places(wafer)[at])
  }

  @layout.next_places(wafer).map(to => @layout.occupant(to) else panic("a circle has a way out"))
}

pub spec fn has_circle(layout: Layout) -> Bool {
  any wafers: List<Size> { is_circle(layout, wafers) }
}

pub spec fn is_among(wafers: [Size], circles: [Circle]) -> Bool {
  any circle in circles { has_same_wafers(circle.wafers, wafers) }
}

spec fn has_same_wafers(one: [Size], other: [Size]) -> Bool {
  is_within(one, other) and is_within(other, one)
}

// Every circle in the layout, each starting from its lowest wafer.
pub fn find_circles(layout: Layout) -> List<Circle> {
  claim every circle in result { circle.layout == layout }
  claim result.is_empty() == not has_circle(layout)
  claim every wafers: List<Size> {
    if is_circle(layout, wafers) { is_among(wafers, result) }
  }

  var circles = List<Circle>()
  inside = layout.wafers_inside()
  for at, wafer in inside {
    invariant every wafers: List<Size> {
      if is_circle(layout, wafers) and wafers.min() is some(lowest) and inside[..at].has(lowest) {
        is_among(wafers, circles)
      }
    }

    circle = circle_from(layout, wafer) else continue
    if circle.wafers.min() == wafer { circles.push(circle) }
  }

  circles
}

// A wafer only queues behind a circle if one that it waits for doesn't wait for it in turn.
fn circle_from(layout: Layout, first: Size) -> Circle? {
  require layout.is_inside(first)
  claim if result is some(circle) { circle.layout == layout }
  claim every wafers: List<Size> {
    if is_circle(layout, wafers) and wafers.has(first) {
      result is some(circle) and has_same_wafers(circle.wafers, wafers)
    }
  }

  group = try stuck_with(layout, first)
  for at in 1..group.size {
    invariant every closed: List<Size> {
      if is_closed(layout, closed) and any done in 0..at { closed.has(group[done]) } {
        closed.has(first)
      }
    }

    if not (try stuck_with(layout, group[at])).has(first) { return none }
  }

  prove is_circle(layout, group)
  proof if not has_choice(layout, group) { chain_comes_round(layout, group) }
  Circle { layout, wafers: group }
}

// Follows who waits for whom, from the first wafer. It's none if any of them has a way out.
// trap.stet has a walk like this one, and says at `trap_around` why the two are apart.
fn stuck_with(layout: Layout, first: Size) -> List<Size>? {
  require layout.is_inside(first)
  claim if result is some(group) {
    is_closed(layout, group) and group[0] == first and group.all_distinct(wafer => Int(wafer))
  }

  claim if result is some(group) { has_choice(layout, group) or is_chain(layout, group) }
  claim every closed: List<Size> {
    if is_closed(layout, closed) and closed.has(first) {
      result is some(group) and is_within(group, closed)
    }
  }

  var group: List<Size> = [first], followed = 0
  while group.get(followed) is some(wafer) {
    // So the group is closed once all of it has been followed.
    invariant every at in 0..followed { is_held_by(layout, group[at], group) }

    // Until there's a choice, each wafer adds at most the one that it waits for.
    invariant (any at in 0..followed { layout.has_choice(group[at]) })
      or (is_chain(layout, group) and group.size <= followed + 1)
    invariant every closed: List<Size> {
      if is_closed(layout, closed) and closed.has(first) { is_within(group, closed) }
    }

    decreases layout.wafer_count() - followed

    proof pigeonhole_in_range(group, it => Int(it), 0, layout.wafer_count())
    if not add_holders(layout, wafer, edit group) { return none }
    followed += 1
  }

  group
}

// Adds those that a wafer waits for to a group. Returns false if it has a way out.
fn add_holders(layout: Layout, wafer: Size, edit group: List<Size>) -> Bool {
  proved require layout.is_inside(wafer) and are_distinct_and_inside(layout, group)
  spec wanted = layout.next_places(wafer)
  claim are_distinct_and_inside(layout, group)
    and (old group).size <= group.size <= (old group).size + wanted.size
  claim every at in 0..(old group).size { group[at] == (old group)[at] }
  claim every at in (old group).size..group.size {
    group[at] != wafer and wanted.has(layout.place(group[at]))
  }

  claim if result {
    is_held_by(layout, wafer, group)
  } else {
    any to in wanted { layout.blocker(Hop(wafer, to)) is none }
  }

  for to in layout.next_places(wafer) {
    holder = layout.blocker(Hop(wafer, to)) else return false
    if not group.has(holder) { group.push(holder) }
  }

  true
}

// A deadlock is for good: no wafer in the circle can move, and moving another doesn't help.
pub proof fn circle_never_breaks(layout: Layout, wafers: [Size], moved: Hop) {
  require is_circle(layout, wafers) and layout.can_move(moved)
  claim not wafers.has(moved.wafer)
  claim is_circle(layout.after(moved), wafers)
}

// This is why the look-ahead works.
pub proof fn finishing_order_rules_out_circle(layout: Layout, wafers: [Size], order: [Hop]) {
  require finishes(layout, order)
  claim not is_circle(layout, wafers)

  if order.size > 0 and is_circle(layout, wafers) {
    // The circle would outlast each move of the order, and so still be inside at its end.
    circle_never_breaks(layout, wafers, order[0])
    finishing_order_rules_out_circle(layout.after(order[0]), wafers, order[1..])
  }
}

pub proof fn circle_rules_out_finishing(layout: Layout, wafers: [Size]) {
  require is_circle(layout, wafers)
  claim not can_finish(layout)
  decreases layout.moves_left()

  prove every moved: Hop {
    if layout.can_move(moved) { not can_finish(layout.after(moved)) }
  } by {
    // The circle outlasts any move, and so its wafers are always inside.
    circle_never_breaks(layout, wafers, moved)
    circle_rules_out_finishing(layout.after(moved), wafers)
  }
}

// If no wafer inside can move, then those inside are a closed group, which has a circle in it.
pub proof fn standstill_has_circle(layout: Layout) {
  require not layout.is_empty()
  require every hop: Hop { not layout.can_move(hop) }
  claim has_circle(layout)

  spec inside = layout.wafers_inside()
  prove every wafer in inside { is_held_by(layout, wafer, inside) } by {
    prove every to in layout.next_places(wafer) {
      any other in inside { is_in_way(layout, other, wafer, to) }
    } by {
      prove not layout.can_move(Hop(wafer, to))
    }
  }

  closed_group_has_circle(layout, inside)
}
