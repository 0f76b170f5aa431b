// A deadlock is a circle of wafers, each of which needs the chamber that the next one is in.
import ./finishing { can_finish, finishes }
import ./layout { Hop, Layout }

part proofs/circle

pub spec fn is_circle(layout: Layout, wafers: [Size]) -> Bool {
  wafers.size > 0 and every at in 0..wafers.size {
    waits_for(layout, wafers[at], wafers[if at + 1 == wafers.size { 0 } else { at + 1 }])
  }
}

spec fn waits_for(layout: Layout, wafer: Size, other: Size) -> Bool {
  wafer != other
    and layout.is_inside(wafer)
    and layout.is_inside(other)
    and layout.next_place(wafer) == some(layout.place(other))
}

// Only this file can make a Circle, and the page needs one to announce a deadlock.
pub type Circle { pub readonly layout: Layout, pub readonly wafers: List<Size> }
  claim is_circle(@layout, @wafers) and @wafers.all_distinct(wafer => Int(wafer))

// Each wafer, with the one that it waits for.
pub fn Circle.links(self) -> List<(Size, Size)> {
  claim result.size == @wafers.size
  claim every at, link in result { link.0 == @wafers[at] and waits_for(@layout, link.0, link.1) }

  List.filled_by(@wafers.size, at => (@wafers[at], @wafers[(at + 1) % @wafers.size]))
}

pub spec fn has_circle(layout: Layout) -> Bool {
  any wafers: List<Size> { is_circle(layout, wafers) }
}

pub spec fn is_listed(wafers: [Size], circles: [Circle]) -> Bool {
  any circle in circles { has_same_wafers(circle.wafers, wafers) }
}

spec fn has_same_wafers(one: [Size], other: [Size]) -> Bool {
  (every wafer in one { other.has(wafer) }) and every wafer in other { one.has(wafer) }
}

// Every circle in the layout, each starting from its lowest wafer.
pub fn find_circles(layout: Layout) -> List<Circle> {
  claim every circle in result { circle.layout == layout }
  claim result.is_empty() == not has_circle(layout)
  claim every wafers: List<Size> {
    if is_circle(layout, wafers) { is_listed(wafers, result) }
  }

  var circles = List<Circle>()
  inside = layout.wafers_inside()
  for at, wafer in inside {
    invariant every wafers: List<Size> {
      if is_circle(layout, wafers) and wafers.min() is some(lowest) and inside[..at].has(lowest) {
        is_listed(wafers, circles)
      }
    }

    circle = circle_from(layout, wafer) else continue
    if circle.wafers.min() == wafer { circles.push(circle) }
  }

  prove if circles.size > 0 { is_circle(layout, circles[0].wafers) }
  circles
}

// Follows who waits for whom, to see whether that leads back to the first wafer.
fn circle_from(layout: Layout, first: Size) -> Circle? {
  require layout.is_inside(first)
  claim if result is some(circle) { circle.layout == layout }
  claim every wafers: List<Size> {
    if is_circle(layout, wafers) and wafers.has(first) {
      result is some(circle) and has_same_wafers(circle.wafers, wafers)
    }
  }

  var chain: List<Size> = [first]
  loop {
    invariant is_chain(layout, chain) and chain[0] == first
    invariant every wafers: List<Size> {
      if is_circle(layout, wafers) and wafers.has(first) {
        every wafer in chain { wafers.has(wafer) }
      }
    }

    decreases layout.wafer_count() - chain.size

    blocker = try blocker_of(layout, chain[chain.size - 1])
    if blocker == first {
      prove every wafers: List<Size> {
        if is_circle(layout, wafers) and wafers.has(first) {
          every wafer in wafers { chain.has(wafer) }
        }
      } by {
        circle_is_all_in(layout, wafers, chain, first)
      }

      return Circle { layout, wafers: chain }
    }

    if chain.has(blocker) {
      // The chain has run into a circle that leaves the first wafer out.
      prove every wafers: List<Size> {
        if is_circle(layout, wafers) and wafers.has(first) { chain[1..].has(first) }
      } by {
        circle_is_all_in(layout, wafers, chain[1..], blocker)
      }

      return none
    }

    chain.push(blocker)
    proof pigeonhole_in_range(chain, wafer => Int(wafer), 0, layout.wafer_count())
  }
}

fn blocker_of(layout: Layout, wafer: Size) -> Size? {
  layout.blocker(Hop(wafer, try layout.next_place(wafer)))
}

// A deadlock is for good: no wafer in the circle can move, and moving another doesn't help.
pub proof fn circle_never_breaks(layout: Layout, wafers: [Size], moved: Hop) {
  require is_circle(layout, wafers) and layout.can_move(moved)
  claim not wafers.has(moved.wafer)
  claim is_circle(layout.after(moved), wafers)
}

// This is why the look-ahead works.
pub proof fn finishing_order_rules_out_circle(layout: Layout, wafers: [Size], order: [Hop]) {
  require finishes(layout, order)
  claim not is_circle(layout, wafers)

  if order.size > 0 and is_circle(layout, wafers) {
    // The circle would outlast each move of the order, and so still be inside at its end.
    circle_never_breaks(layout, wafers, order[0])
    finishing_order_rules_out_circle(layout.after(order[0]), wafers, order[1..])
  }
}

pub proof fn circle_rules_out_finishing(layout: Layout, wafers: [Size]) {
  require is_circle(layout, wafers)
  claim not can_finish(layout)
  decreases layout.moves_left()

  prove every moved: Hop {
    if layout.can_move(moved) { not can_finish(layout.after(moved)) }
  } by {
    // The circle outlasts any move, and so its wafers are always inside.
    circle_never_breaks(layout, wafers, moved)
    circle_rules_out_finishing(layout.after(moved), wafers)
  }
}

// If no wafer inside can move, following who waits for whom has to come round again.
pub proof fn standstill_has_circle(layout: Layout) {
  require not layout.is_empty()
  require every hop: Hop { not layout.can_move(hop) }
  claim has_circle(layout)

  prove every first in 0..layout.wafer_count() {
    if layout.is_inside(first) { has_circle(layout) }
  } by {
    chain_comes_round(layout, [first])
  }
}
