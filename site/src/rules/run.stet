// A run is the list of the arm's moves, with their times. The page's rules are claims on this type,
// so they hold whatever makes the moves.
import ./circle { finishing_order_rules_out_circle, is_circle }
import ./finishing { can_finish, finishes, order_shows_can_finish }
import ./layout { Hop, Layout }
import ./tool { Place, Tool, max_seconds }

part proofs/run

// `cleared` holds the finishing order that the look-ahead found.
pub type Permit = cleared(order: List<Hop>) | forced

// The times are seconds from the start of the run. The arm begins at `start` and sets the wafer
// down at `arrival`, and the chamber has finished with it at `done`.
pub data Move {
  wafer: Size,
  from: Place,
  to: Place,
  start: Int,
  arrival: Int,
  done: Int,
  permit: Permit,
  is_by_hand: Bool,
}

pub fn Move.hop(self) -> Hop { Hop(@wafer, @to) }

// A turn is a position in the run: `layouts[turn]` is how things stand before `moves[turn]`.
pub type Run {
  pub readonly tool: Tool,
  pub readonly moves: List<Move>,
  pub readonly layouts: List<Layout>,
}
  claim @layouts.size == @moves.size + 1 and @layouts[0] == Layout(@tool)
  claim every layout in @layouts { layout.wafer_count() == @tool.lot.size }
  claim every layout in @layouts { layout.routes == @layouts[0].routes }
  claim every turn in 0..@moves.size { leads_to(@layouts[turn], @moves[turn], @layouts[turn + 1]) }
  // An unforced move is allowed only when a finishing order has been found.
  claim every turn in 0..@moves.size {
    if @moves[turn].permit is :cleared(order) { finishes(@layouts[turn + 1], order) }
  }
  // A move is marked as forced only when there's no such order.
  claim every turn in 0..@moves.size {
    if @moves[turn].permit == :forced { not can_finish(@layouts[turn + 1]) }
  }
  // The times come from the tool and the recipes, and transfers never overlap.
  claim every turn in 0..@moves.size { is_timed(@tool, @layouts[turn], @moves[turn]) }
  claim every turn in 0..@moves.size {
    is_prompt(@moves[..turn], @moves[turn].wafer, @moves[turn].start)
  }
  claim every later in 0..@moves.size {
    every earlier in 0..later {
      leaves_time(@moves[earlier], @moves[later].wafer, @moves[later].start)
    }
  }
  // This bound is only here to show that no time overflows.
  claim every turn in 0..@moves.size { @moves[turn].done <= 2 * max_seconds * (turn + 1) }

spec fn leads_to(before: Layout, move: Move, after: Layout) -> Bool {
  before.can_move(move.hop())
    and move.from == before.place(move.wafer)
    and after == before.after(move.hop())
}

// A move takes the tool's transfer time, and its chamber then works for the time of that step.
spec fn is_timed(tool: Tool, before: Layout, move: Move) -> Bool {
  move.start >= 0
    and move.arrival == move.start + tool.transfer_seconds
    and move.done == move.arrival + step_seconds(tool, move.wafer, before.stages[move.wafer])
}

// After its last step a wafer goes to the unload port, where there's nothing to wait for.
spec fn step_seconds(tool: Tool, wafer: Size, step: Int) -> Int {
  steps = tool.recipes[tool.lot[wafer]].steps
  if step < steps.size { steps[step].seconds } else { 0 }
}

// The time that the recipe gives for the step which this move begins.
pub spec fn recipe_seconds(run: Run, turn: Int) -> Int {
  wafer = run.moves[turn].wafer
  step_seconds(run.tool, wafer, run.layouts[turn].stages[wafer])
}

// Whether the move at `turn` is its wafer's last before the turn `until`.
pub spec fn stays_until(run: Run, turn: Int, until: Int) -> Bool {
  every later in turn + 1..until { run.moves[later].wafer != run.moves[turn].wafer }
}

// A move doesn't wait for nothing: it begins just as the arm or its wafer comes free.
spec fn is_prompt(earlier: [Move], wafer: Size, start: Int) -> Bool {
  start == 0 or any move in earlier {
    start == move.arrival or (move.wafer == wafer and start == move.done)
  }
}

// Whether the arm and the wafer are both free by this time, after those earlier moves.
pub spec fn is_free_by(earlier: [Move], wafer: Size, time: Int) -> Bool {
  time >= 0 and every move in earlier { leaves_time(move, wafer, time) }
}

// The arm carries one wafer at a time, and never takes one that's still being processed.
spec fn leaves_time(earlier: Move, wafer: Size, start: Int) -> Bool {
  earlier.arrival <= start and (earlier.wafer != wafer or earlier.done <= start)
}

pub fn Run.new(tool: Tool) -> Run { Run { tool, moves: [], layouts: [Layout(tool)] } }

// Whether the move that led to this turn was forced.
pub fn Run.follows_forcing(self, turn: Size) -> Bool {
  turn > 0 and @moves[turn - 1].permit == :forced
}

pub fn Run.last_layout(self) -> read Layout { @layouts[@moves.size] }

// The soonest that the arm could go for a wafer, at this turn.
pub fn Run.earliest_start(self, turn: Size, wafer: Size) -> Int {
  require turn <= @moves.size
  claim every earlier in 0..turn { leaves_time(@moves[earlier], wafer, result) }
  claim every time: Int { is_free_by(@moves[..turn], wafer, time) == (time >= result) }
  claim 0 <= result <= 2 * max_seconds * turn and is_prompt(@moves[..turn], wafer, result)

  var start = 0
  for move in @moves[..turn] {
    start = max(start, move.arrival)
    if move.wafer == wafer { start = max(start, move.done) }
  }

  start
}

pub fn Run.add_move(edit self, hop: Hop, take permit: Permit, is_by_hand: Bool = false) {
  require @last_layout().can_move(hop)
  proved require if permit is :cleared(order) { finishes(@last_layout().after(hop), order) }
  proved require if permit == :forced { not can_finish(@last_layout().after(hop)) }

  layout = @last_layout()
  Hop { wafer, to } = hop
  (from, next) = (layout.place(wafer), layout.after(hop))
  start = @earliest_start(@moves.size, wafer)
  arrival = start + @tool.transfer_seconds

  // There's no step, and so nothing to wait for, at the unload port.
  done = arrival + (@tool.recipe_of(wafer).steps.get(layout.stages[wafer])?.seconds else 0)
  @moves.push(Move { wafer, from, to, start, arrival, done, permit, is_by_hand })
  @layouts.push(next)
}

pub fn Run.rewind(edit self, turn: Size) {
  require turn <= @moves.size
  claim @moves == (old @moves)[..turn] and @tool == old @tool

  @moves.truncate(turn)
  @layouts.truncate(turn + 1)
}

// At every turn, a wafer has been carried through the first steps of its recipe's route, each once
// and to a place that the step lists.
pub proof fn recipe_is_followed(run: Run, wafer: Size, turn: Size) {
  require wafer < run.tool.lot.size and turn <= run.moves.size

  spec route = run.tool.recipe_of(wafer).route()
  spec layout = run.layouts[turn]
  spec visited = run.moves[..turn].filter(move => move.wafer == wafer).map(move => move.to)
  claim layout.wafer_count() == run.tool.lot.size and layout.routes[wafer] == route
  claim visited.size == layout.stages[wafer]
  claim every at, place in visited { route[at].has(place) }

  if turn > 0 { recipe_is_followed(run, wafer, turn - 1) }
}

// A run has no way to finish after a forced move, and at no other turn.
pub proof fn only_forcing_dooms(run: Run, turn: Size) {
  require turn <= run.moves.size
  claim can_finish(run.layouts[turn]) == not run.follows_forcing(turn)

  if turn > 0 and run.moves[turn - 1].permit is :cleared(order) {
    order_shows_can_finish(run.layouts[turn], order)
  }
}

// Only a forced move can leave the tool in deadlock.
pub proof fn unforced_move_never_deadlocks(run: Run, turn: Size, wafers: [Size]) {
  require turn < run.moves.size and run.moves[turn].permit != :forced
  claim not is_circle(run.layouts[turn + 1], wafers)

  if run.moves[turn].permit is :cleared(order) {
    finishing_order_rules_out_circle(run.layouts[turn + 1], wafers, order)
  }
}
