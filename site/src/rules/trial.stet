// The look-ahead. It supposes that a move has been made, searches for an order in which every wafer
// inside could then finish, and keeps each step of that search if it's to be shown.
import ./circle { Circle, find_circles }
import ./finishing {
  can_finish, finishes, is_finishing_order, is_no_harder, order_shows_can_finish, orders_join,
  reaches, reaches_further,
}
import ./layout { Hop, Layout }
import ./memory { Memory }
import ./tool { Place, max_moves }
import ./trap {
  Exit, are_all_exits, are_to_blame, circle_is_trap, exits_from, find_boxed_in, follows_exit,
  is_exit, is_trap, like_wafers_are_trap, shut_exit, shut_group_is_trap, trap_is_to_blame,
  trap_rules_out_finishing,
}

// A guess's wafer first does `stays` more steps where it is. `skip_rest` names the trap that makes
// the other guesses pointless.
pub type Event =
  | suppose(Hop)
  | run_out(wafer: Size, road: List<Place>)
  | guess(hop: Hop, stays: Size)
  | dead_end(DeadEnd)
  | take_back(wafer: Size)
  | skip_rest(wafers: List<Size>)
  | found
  | exhausted

// The three kinds of trap that are seen without a guess. Wafers are boxed in if each way out is
// held by another of them, however long they stay in their chambers.
pub type DeadEnd = circle(Circle) | boxed_in(wafers: List<Size>) | tried_before(wafers: List<Size>)

// `layout` is how things stand after the event, and `depth` counts the guesses that it rests on.
pub data TrialStep { event: Event, layout: Layout, depth: Size }

// `order` is none if the search found no way to finish.
pub data Trial { steps: List<TrialStep>, order: List<Hop>? }

// A trial to be shown, which takes nothing as known from any other.
pub fn look_ahead(layout: Layout, hop: Hop) -> Trial {
  require layout.can_move(hop)
  claim if result.order is some(order) { finishes(layout.after(hop), order) }
  claim (result.order is none) == not can_finish(layout.after(hop))
  claim terminates
  claim never panics except ["deep recursion"]

  var memory = Memory(layout)
  look_ahead_with(layout, hop, edit memory)
}

// A lot meets the same traps again and again, so the look-aheads of a run share a memory. That
// changes no order, since it only cuts off guesses that would fail.
//
// A long search has hundreds of thousands of steps, each with its layout. So a caller that only
// wants the order turns off `keeps_steps`, and gets the same search with no steps listed.
pub fn look_ahead_with(
  layout: Layout,
  hop: Hop,
  edit memory: Memory,
  keeps_steps: Bool = true,
) -> Trial {
  require layout.can_move(hop)
  proved require memory.is_for(layout)
  claim memory.is_for(layout)
  claim if result.order is some(order) { finishes(layout.after(hop), order) }
  claim (result.order is none) == not can_finish(layout.after(hop))

  supposed = layout.after(hop)
  var search = Search { keeps_steps }
  search.note(:suppose(hop), supposed, 0)
  match search.explore(supposed, 0, edit memory) {
    :finished(order) => {
      // This is proved never to fail. But the proof is of the source, and the browser runs what an
      // experimental compiler makes of it, so the rule that matters most is checked there too.
      if not is_finishing_order(supposed, order) { panic("the search's order doesn't finish") }
      proof order_shows_can_finish(supposed, order)
      Trial { steps: search.steps, order }
    }
    :trapped(wafers) => {
      proof trap_rules_out_finishing(supposed, wafers)
      search.note(:exhausted, supposed, 0)
      Trial { steps: search.steps, order: none }
    }
  }
}

type Search { keeps_steps: Bool, steps: List<TrialStep> = [] }

type Outcome = finished(order: List<Hop>) | trapped(wafers: List<Size>)

spec fn is_right(layout: Layout, outcome: Outcome) -> Bool {
  match outcome {
    :finished(order) => finishes(layout, order)
    :trapped(wafers) => is_trap(layout, wafers)
  }
}

// Each guess uses up a move, which is why `depth` can't overflow.
spec fn is_possible_depth(layout: Layout, depth: Size) -> Bool {
  depth + layout.moves_left() <= max_moves
}

fn Search.note(edit self, take event: Event, layout: Layout, depth: Size) {
  if @keeps_steps { @steps.push(TrialStep { event, layout, depth }) }
}

// Looks for a dead end, runs out the wafers whose roads are clear, and has the rest make way.
fn Search.explore(edit self, start: Layout, depth: Size, edit memory: Memory) -> Outcome {
  proved require memory.is_for(start) and is_possible_depth(start, depth)
  claim memory.is_for(start) and is_right(start, result)
  claim @steps.size >= old @steps.size
  decreases (start.moves_left(), 3)

  if memory.trap_in(start) is some(wafers) {
    @note(:dead_end(:tried_before(wafers)), start, depth)
    return :trapped(wafers)
  }

  if find_circles(start).first() is some(circle) {
    proof circle_is_trap(start, circle.wafers)
    @note(:dead_end(:circle(circle)), start, depth)
    return :trapped(circle.wafers)
  }

  var layout = copy start
  certain = @run_out_clear_roads(edit layout, depth)
  if layout.is_empty() {
    @note(:found, layout, depth)
    proof orders_join(start, certain, layout, [])
    return :finished(certain)
  }

  match @make_way(layout, depth, edit memory) {
    :finished(rest) => {
      // The certain moves lead to the layout that the rest finishes from.
      proof orders_join(start, certain, layout, rest)
      :finished(certain + rest)
    }
    :trapped(wafers) => {
      proof like_wafers_are_trap(layout, wafers, start, wafers)
      memory.add(start, wafers)
      :trapped(wafers)
    }
  }
}

// A wafer that leaves only makes room for the others, so this never needs to be taken back.
fn Search.run_out_clear_roads(edit self, edit layout: Layout, depth: Size) -> List<Hop> {
  claim is_no_harder(layout, old layout)
  claim reaches(old layout, result, layout) and layout.moves_left() <= (old layout).moves_left()
  claim @steps.size >= old @steps.size

  var order = List<Hop>()
  while first_with_clear_road(layout) is some(wafer) {
    decreases layout.moves_left()

    road = layout.road_ahead(wafer).map(places => {
      open_place(layout, wafer, places) else panic("the road was clear")
    })

    spec before = layout
    for at, to in road {
      invariant layout.routes == before.routes and reaches(old layout, order, layout)
      invariant every other in 0..before.wafer_count() {
        layout.stages[other] == before.stages[other] + if other == wafer { at } else { 0 }
      }

      invariant every other in 0..before.wafer_count() {
        other == wafer or layout.places[other] == before.places[other]
      }

      hop = Hop(wafer, to)
      prove layout.next_places(wafer).has(to) and layout.is_inside(wafer)
      proof reaches_further(old layout, order, layout, hop)
      layout = layout.after(hop)
      order.push(hop)
    }

    @note(:run_out(wafer, road), layout, depth)
  }

  order
}

// A road is clear if each of its steps has an open chamber.
fn first_with_clear_road(layout: Layout) -> Size? {
  claim if result is some(wafer) {
    layout.is_inside(wafer)
      and every places in layout.road_ahead(wafer) { open_place(layout, wafer, places) is not none }
  }

  layout.wafers_inside().first_where(wafer => {
    layout.road_ahead(wafer).all(places => open_place(layout, wafer, places) is not none)
  })
}

// A wafer isn't in its own way when it comes back to the chamber that it's in now.
fn open_place(layout: Layout, wafer: Size, places: [Place]) -> Place? {
  places.first_where(to => layout.blocker(Hop(wafer, to)) is none)
}

// When no wafer can run straight out, one may still make way for another by leaving its chamber.
fn Search.make_way(edit self, layout: Layout, depth: Size, edit memory: Memory) -> Outcome {
  proved require memory.is_for(layout)
    and not layout.is_empty()
    and is_possible_depth(layout, depth)
  claim memory.is_for(layout) and is_right(layout, result)
  claim @steps.size >= old @steps.size
  decreases (layout.moves_left(), 2)

  exits = exits_from(layout)
  if find_boxed_in(layout, exits) is some(wafers) {
    @note(:dead_end(:boxed_in(wafers)), layout, depth)
    return :trapped(wafers)
  }

  @try_exits(layout, exits, depth, edit memory)
}

// Guesses each open exit in turn, until one finishes or the failures add up to a trap.
fn Search.try_exits(
  edit self,
  layout: Layout,
  take exits: List<Exit>,
  depth: Size,
  edit memory: Memory,
) -> Outcome {
  proved require memory.is_for(layout)
    and not layout.is_empty()
    and is_possible_depth(layout, depth)
  proved require are_all_exits(layout, exits)
  claim memory.is_for(layout) and is_right(layout, result)
  claim @steps.size >= old @steps.size
  decreases (layout.moves_left(), 1)

  for at in 0..exits.size {
    invariant every earlier in 0..at { not exits[earlier].is_open() }

    if not exits[at].is_open() { continue }
    blamed = match @guess(layout, exits[at], depth, edit memory) {
      :finished(order) => return :finished(order)
      :trapped(wafers) => wafers
    }

    trap = shut_exit(layout, edit exits, at, blamed) else continue
    if exits.any(exit => exit.is_open()) { @note(:skip_rest(trap), layout, depth) }
    return :trapped(trap)
  }

  // The last guess to fail always closes a trap, but this answer saves having to prove that.
  inside = layout.wafers_inside()
  proof shut_group_is_trap(layout, inside, exits)
  :trapped(inside)
}

// Takes one exit and searches on. If that fails, the trap is one that's there after the guess.
fn Search.guess(
  edit self,
  layout: Layout,
  exit: Exit,
  depth: Size,
  edit memory: Memory,
) -> Outcome {
  proved require memory.is_for(layout) and is_possible_depth(layout, depth)
  proved require is_exit(layout, exit) and exit.is_open()
  claim memory.is_for(layout) and match result {
    :finished(order) => finishes(layout, order)
    :trapped(wafers) => are_to_blame(layout, exit, wafers)
  }

  claim @steps.size >= old @steps.size
  decreases (layout.moves_left(), 0)

  (hops, next) = take_exit(layout, exit)
  @note(:guess(exit.hop, exit.stays), next, depth + 1)
  match @explore(next, depth + 1, edit memory) {
    :finished(rest) => {
      proof orders_join(layout, hops, next, rest)
      :finished(hops + rest)
    }
    :trapped(wafers) => {
      @note(:take_back(exit.hop.wafer), layout, depth + 1)
      proof trap_is_to_blame(layout, exit, next, wafers)
      :trapped(wafers)
    }
  }
}

// The moves that an exit takes, and the layout after them.
fn take_exit(layout: Layout, exit: Exit) -> (List<Hop>, Layout) {
  proved require is_exit(layout, exit) and exit.is_open()
  claim reaches(layout, result.0, result.1) and follows_exit(layout, exit, result.1)
  claim result.1.moves_left() < layout.moves_left()

  // This only saves a copy of the layout, which the search would make at every guess.
  if exit.stays == 0 { return ([exit.hop], layout.after(exit.hop)) }

  wafer = exit.hop.wafer
  var hops = List<Hop>(), next = copy layout
  for stays in 0..exit.stays {
    invariant next.routes == layout.routes and every other in 0..layout.wafer_count() {
      next.places[other] == layout.places[other]
        and next.stages[other] == layout.stages[other] + if other == wafer { stays } else { 0 }
    }

    stay = Hop(wafer, layout.place(wafer))
    proof reaches_further(layout, hops, next, stay)
    next = next.after(stay)
    hops.push(stay)
  }

  (hops + [exit.hop], next.after(exit.hop))
}
