// The look-ahead. It supposes that a move has been made, searches for an order in which every wafer
// inside could then finish, and keeps each step of that search so that it can be shown.
import ./circle { Circle, find_circles }
import ./finishing { finishes, is_finishing_order }
import ./layout { Layout }
import ./tool { Place }

pub type Event =
  | suppose(wafer: Size)
  | run_out(wafer: Size, road: List<Place>)
  | advance(wafer: Size)
  | dead_end(Circle)
  | tried_before
  | take_back(wafer: Size)
  | found
  | exhausted

// `layout` is how things stand after the event, and `depth` counts the guesses that it rests on.
pub data TrialStep { event: Event, layout: Layout, depth: Size }

// `order` is none if the search found no way to finish.
pub data Trial { steps: List<TrialStep>, order: List<Size>? }

pub fn look_ahead(layout: Layout, wafer: Size) -> Trial {
  require layout.can_move(wafer)
  claim if result.order is some(order) { finishes(layout.after(wafer), order) }

  supposed = layout.after(wafer)
  var search = Search {}
  search.note(:suppose(wafer), supposed, 0)
  found = search.explore(supposed, 0)
  if found is some(order) {
    if not is_finishing_order(supposed, order) { panic("the search's order doesn't finish") }
  } else {
    search.note(:exhausted, supposed, 0)
  }

  Trial { steps: search.steps, order: found }
}

type Search { steps: List<TrialStep> = [], hopeless: Set<List<Size>> = Set() }

fn Search.note(edit self, take event: Event, layout: Layout, depth: Size) {
  @steps.push(TrialStep { event, layout, depth })
}

fn Search.explore(edit self, start: Layout, depth: Size) -> List<Size>? {
  if @hopeless.has(start.stages) {
    @note(:tried_before, start, depth)
    return none
  }

  if find_circles(start).first() is some(circle) {
    @note(:dead_end(circle), start, depth)
    return none
  }

  var layout = copy start
  certain = @run_out_clear_roads(edit layout, depth)
  if layout.is_empty() {
    @note(:found, layout, depth)
    return certain
  }

  if @guess(layout, depth) is some(rest) { return certain + rest }
  @hopeless.add(start.stages)
  none
}

// A wafer that leaves only makes room for the others, so this never needs to be taken back.
fn Search.run_out_clear_roads(edit self, edit layout: Layout, depth: Size) -> List<Size> {
  var order = List<Size>()
  while first_with_clear_road(layout) is some(wafer) {
    road: List<Place> = layout.road_ahead(wafer)
    for _ in road {
      layout = layout.after(wafer)
      order.push(wafer)
    }

    @note(:run_out(wafer, road), layout, depth)
  }

  order
}

// A wafer isn't in its own way when it comes back to the chamber that it's in now.
fn first_with_clear_road(layout: Layout) -> Size? {
  layout.wafers_inside().first_where(wafer => {
    layout.road_ahead(wafer).all(place => (layout.occupant(place) else wafer) == wafer)
  })
}

// When no wafer can run straight out, one may still make way for another by moving a single step.
fn Search.guess(edit self, layout: Layout, depth: Size) -> List<Size>? {
  for wafer in layout.wafers_inside() {
    if not layout.can_move(wafer) { continue }
    next = layout.after(wafer)
    @note(:advance(wafer), next, depth + 1)
    if @explore(next, depth + 1) is some(rest) { return [wafer] + rest }
    @note(:take_back(wafer), layout, depth + 1)

    // A step within one chamber changes nothing for the others, so no other guess can do better.
    if next.place(wafer) == layout.place(wafer) { break }
  }

  none
}
