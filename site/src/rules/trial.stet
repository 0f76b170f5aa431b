// The look-ahead. It supposes that a move has been made, searches for an order in which every wafer
// inside could then finish, and keeps each step of that search so that it can be shown.
import ./circle { Circle, circle_rules_out_finishing, find_circles }
import ./finishing {
  can_finish, easier_can_finish, finishes, is_finishing_order, is_no_harder, order_shows_can_finish,
  orders_join, reaches, reaches_further,
}
import ./layout { Hop, Layout }
import ./tool { Place }

pub type Event =
  | suppose(Hop)
  | run_out(wafer: Size, road: List<Place>)
  | advance(Hop)
  | dead_end(Circle)
  | tried_before
  | take_back(wafer: Size)
  | found
  | exhausted

// `layout` is how things stand after the event, and `depth` counts the guesses that it rests on.
pub data TrialStep { event: Event, layout: Layout, depth: Size }

// `order` is none if the search found no way to finish.
pub data Trial { steps: List<TrialStep>, order: List<Hop>? }

pub fn look_ahead(layout: Layout, hop: Hop) -> Trial {
  require layout.can_move(hop)
  claim if result.order is some(order) { finishes(layout.after(hop), order) }
  claim (result.order is none) == not can_finish(layout.after(hop))
  claim terminates
  claim never panics except ["deep recursion"]

  supposed = layout.after(hop)
  var search = Search {}
  search.note(:suppose(hop), supposed, 0)
  found = search.explore(supposed, 0)
  if found is some(order) {
    if not is_finishing_order(supposed, order) { panic("the search's order doesn't finish") }
    proof order_shows_can_finish(supposed, order)
  } else {
    search.note(:exhausted, supposed, 0)
  }

  Trial { steps: search.steps, order: found }
}

type Search { steps: List<TrialStep> = [], hopeless: Set<List<Occupant>> = Set() }

// The search remembers a layout by its wafers inside, since the others make no difference to it and
// all of its layouts have the same routes.
type Occupant { wafer: Size, stage: Size, place: Place }

fn position_of(layout: Layout) -> List<Occupant> {
  claim every it: Occupant {
    result.has(it)
      == (layout.is_inside(it.wafer)
        and it.stage == layout.stages[it.wafer]
        and it.place == layout.place(it.wafer))
  }

  layout.wafers_inside()
    .map(wafer => Occupant { wafer, stage: layout.stages[wafer], place: layout.place(wafer) })
}

spec fn are_hopeless(remembered: Set<List<Occupant>>, like: Layout) -> Bool {
  every layout: Layout {
    if layout.routes == like.routes and remembered.has(position_of(layout)) {
      not can_finish(layout)
    }
  }
}

fn Search.note(edit self, take event: Event, layout: Layout, depth: Size) {
  @steps.push(TrialStep { event, layout, depth })
}

fn Search.explore(edit self, start: Layout, depth: Size) -> List<Hop>? {
  // Each guess has been noted, which is why `depth` can't overflow.
  proved require are_hopeless(@hopeless, start) and depth < @steps.size
  claim are_hopeless(@hopeless, start)
  claim if result is some(order) { finishes(start, order) } else { not can_finish(start) }
  claim @steps.size >= old @steps.size
  decreases (start.moves_left(), 1)

  position = position_of(start)
  if @hopeless.has(position) {
    @note(:tried_before, start, depth)
    return none
  }

  if find_circles(start).first() is some(circle) {
    proof circle_rules_out_finishing(start, circle.wafers)
    @note(:dead_end(circle), start, depth)
    return none
  }

  var layout = copy start
  certain = @run_out_clear_roads(edit layout, depth)
  if layout.is_empty() {
    @note(:found, layout, depth)
    proof orders_join(start, certain, layout, [])
    return certain
  }

  if @guess(layout, depth) is some(rest) {
    // The certain moves lead to the layout that the rest finishes from.
    proof orders_join(start, certain, layout, rest)
    return certain + rest
  }

  // `layout` was no harder than `start`, and the memory will stand for any in `start`'s position.
  prove every same: Layout {
    if same.routes == start.routes and position_of(same) == position { not can_finish(same) }
  } by {
    if can_finish(same) { easier_can_finish(layout, same) }
  }

  @hopeless.add(position)
  none
}

// A wafer that leaves only makes room for the others, so this never needs to be taken back.
fn Search.run_out_clear_roads(edit self, edit layout: Layout, depth: Size) -> List<Hop> {
  claim is_no_harder(layout, old layout) and identical(@hopeless, old @hopeless)
  claim reaches(old layout, result, layout) and layout.moves_left() <= (old layout).moves_left()
  claim @steps.size >= old @steps.size

  var order = List<Hop>()
  while first_with_clear_road(layout) is some(wafer) {
    decreases layout.moves_left()

    road = layout.road_ahead(wafer).map(places => {
      open_place(layout, wafer, places) else panic("the road was clear")
    })

    spec before = layout
    for at, to in road {
      invariant layout.routes == before.routes and reaches(old layout, order, layout)
      invariant every other in 0..before.wafer_count() {
        layout.stages[other] == before.stages[other] + if other == wafer { at } else { 0 }
      }

      invariant every other in 0..before.wafer_count() {
        other == wafer or layout.places[other] == before.places[other]
      }

      hop = Hop(wafer, to)
      prove layout.next_places(wafer).has(to) and layout.is_inside(wafer)
      proof reaches_further(old layout, order, layout, hop)
      layout = layout.after(hop)
      order.push(hop)
    }

    @note(:run_out(wafer, road), layout, depth)
  }

  order
}

// A road is clear if each of its steps has an open chamber.
fn first_with_clear_road(layout: Layout) -> Size? {
  claim if result is some(wafer) {
    layout.is_inside(wafer)
      and every places in layout.road_ahead(wafer) { open_place(layout, wafer, places) is not none }
  }

  layout.wafers_inside().first_where(wafer => {
    layout.road_ahead(wafer).all(places => open_place(layout, wafer, places) is not none)
  })
}

// A wafer isn't in its own way when it comes back to the chamber that it's in now.
fn open_place(layout: Layout, wafer: Size, places: [Place]) -> Place? {
  places.first_where(to => layout.blocker(Hop(wafer, to)) is none)
}

// When no wafer can run straight out, one may still make way for another by moving a single step.
fn Search.guess(edit self, layout: Layout, depth: Size) -> List<Hop>? {
  proved require are_hopeless(@hopeless, layout) and not layout.is_empty() and depth < @steps.size
  claim are_hopeless(@hopeless, layout)
  claim if result is some(order) { finishes(layout, order) } else { not can_finish(layout) }
  claim @steps.size >= old @steps.size
  decreases (layout.moves_left(), 0)

  hops = layout.hops_of(layout.wafers_inside())
  for at, hop in hops {
    invariant are_hopeless(@hopeless, layout)
    invariant every tried in hops[..at] {
      if layout.can_move(tried) { not can_finish(layout.after(tried)) }
    }

    if not layout.can_move(hop) { continue }
    next = layout.after(hop)
    @note(:advance(hop), next, depth + 1)
    if @explore(next, depth + 1) is some(rest) { return [hop] + rest }
    @note(:take_back(hop.wafer), layout, depth + 1)

    // A step within one chamber changes nothing for the others, so no other guess can do better.
    // That's not so if it lists another chamber, by which the wafer could have made way later.
    if layout.must_stay(hop.wafer) {
      proof if can_finish(layout) { easier_can_finish(next, layout) }
      return none
    }
  }

  none
}
