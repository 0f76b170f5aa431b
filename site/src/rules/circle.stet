// A deadlock is a circle of wafers, each of which needs the chamber that the next one is in.
import ./finishing { can_finish, order_shows_can_finish, finishes }
import ./layout { Layout }

pub spec fn is_circle(layout: Layout, wafers: [Size]) -> Bool {
  wafers.size > 0 and every at in 0..wafers.size {
    waits_for(layout, wafers[at], wafers[if at + 1 == wafers.size { 0 } else { at + 1 }])
  }
}

spec fn waits_for(layout: Layout, wafer: Size, other: Size) -> Bool {
  wafer != other
    and layout.is_inside(wafer)
    and layout.is_inside(other)
    and layout.next_place(wafer) == some(layout.place(other))
}

// Only this file can make a Circle, and the page needs one to announce a deadlock.
pub type Circle { pub readonly layout: Layout, pub readonly wafers: List<Size> }
  claim is_circle(@layout, @wafers)

// Each wafer, with the one that it waits for.
pub fn Circle.links(self) -> List<(Size, Size)> {
  List.filled_by(@wafers.size, at => (@wafers[at], @wafers[(at + 1) % @wafers.size]))
}

// Every circle in the layout, each starting from its lowest wafer.
pub fn find_circles(layout: Layout) -> List<Circle> {
  claim every circle in result { circle.layout == layout }

  var circles = List<Circle>()
  for wafer in layout.wafers_inside() {
    circle = circle_from(layout, wafer) else continue
    if circle.wafers.min() == wafer { circles.push(circle) }
  }

  circles
}

// Follows who waits for whom, to see whether that leads back to the first wafer.
fn circle_from(layout: Layout, first: Size) -> Circle? {
  require layout.is_inside(first)
  claim if result is some(circle) { circle.layout == layout }

  var chain: List<Size> = [first]
  loop {
    invariant every at in 0..chain.size - 1 { waits_for(layout, chain[at], chain[at + 1]) }

    blocker = try layout.blocker(chain[chain.size - 1])
    if blocker == first { return Circle { layout, wafers: chain } }
    if chain.has(blocker) { return none }
    chain.push(blocker)
  }
}

// A deadlock is for good: no wafer in the circle can move, and moving another doesn't help.
pub proof fn circle_never_breaks(layout: Layout, wafers: [Size], moved: Size) {
  require is_circle(layout, wafers) and layout.can_move(moved)
  claim not wafers.has(moved)
  claim is_circle(layout.after(moved), wafers)
}

// This is why the look-ahead works.
pub proof fn finishing_order_rules_out_circle(layout: Layout, wafers: [Size], order: [Size]) {
  require finishes(layout, order)
  claim not is_circle(layout, wafers)

  if order.size > 0 and is_circle(layout, wafers) {
    // The circle would outlast each move of the order, and so still be inside at its end.
    circle_never_breaks(layout, wafers, order[0])
    finishing_order_rules_out_circle(layout.after(order[0]), wafers, order[1..])
  }
}

pub proof fn circle_rules_out_finishing(layout: Layout, wafers: [Size]) {
  require is_circle(layout, wafers)
  claim not can_finish(layout)
  decreases layout.moves_left()

  // The circle outlasts any move, and so its wafers are always inside.
  prove every moved in 0..layout.wafer_count() {
    if layout.can_move(moved) { not can_finish(layout.after(moved)) }
  } by {
    circle_never_breaks(layout, wafers, moved)
    circle_rules_out_finishing(layout.after(moved), wafers)
  }
}
