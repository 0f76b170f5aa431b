// Decides the arm's next move: the soonest one that the look-ahead allows.
import ./circle { find_circles, has_circle, standstill_has_circle }
import ./finishing { can_finish, finishes, lone_wafer_can_finish, no_move_rescues }
import ./layout { Layout }
import ./run { Move, Run, is_free_by, only_forcing_dooms }
import ./tool { Place, Tool }
import ./trial { look_ahead }

part proofs/planner

pub type Verdict = allowed(order: List<Size>) | refused | occupied(occupant: Size)

// A move that some wafer wants at a turn. `start` is the soonest that it could begin.
pub data Candidate { key wafer: Size, from: Place, to: Place, start: Int, verdict: Verdict }

// Only one of these can be true of a move.
spec fn is_right_verdict(layout: Layout, wafer: Size, verdict: Verdict) -> Bool {
  match verdict {
    :allowed(order) => layout.can_move(wafer) and finishes(layout.after(wafer), order)
    :refused => is_refused(layout, wafer)
    :occupied(other) => other != wafer
      and layout.is_inside(other)
      and layout.next_place(wafer) == some(layout.place(other))
  }
}

spec fn is_allowed(layout: Layout, wafer: Size) -> Bool {
  layout.can_move(wafer) and can_finish(layout.after(wafer))
}

spec fn is_refused(layout: Layout, wafer: Size) -> Bool {
  layout.can_move(wafer) and not can_finish(layout.after(wafer))
}

// A wafer wants to move if it's inside, or is the first of those in the load port.
spec fn wants_move(layout: Layout, wafer: Size) -> Bool {
  layout.is_inside(wafer)
    or (wafer < layout.wafer_count()
      and layout.stages[wafer] == 0
      and every earlier in 0..wafer { layout.stages[earlier] > 0 })
}

// Every move that's wanted at this turn, in the order that the robot considers them.
pub fn candidates(run: Run, turn: Size) -> List<Candidate> {
  spec now = run.layouts[turn]
  claim every wafer: Size {
    wants_move(now, wafer) == any it in result { it.wafer == wafer }
  }

  claim every it in result { is_right_verdict(now, it.wafer, it.verdict) }
  claim every it in result {
    it.from == now.place(it.wafer)
      and some(it.to) == now.next_place(it.wafer)
      and it.start == run.earliest_start(turn, it.wafer)
  }

  layout = run.layouts[turn]
  queue(run, turn).map(wafer => Candidate {
    wafer,
    from: layout.place(wafer),
    to: layout.next_place(wafer) else panic("a finished wafer was queued"),
    start: run.earliest_start(turn, wafer),
    verdict: judge(layout, wafer),
  })
}

pub fn refused_at(run: Run, turn: Size) -> List<Size> {
  claim every wafer: Size { result.has(wafer) == is_refused(run.layouts[turn], wafer) }

  queue(run, turn).filter(wafer => judge(run.layouts[turn], wafer) == :refused)
}

// The wafers inside, and the next one in the load port. A tie goes to the one that's earlier in the
// lot, so that the tool is drained before it's fed.
fn queue(run: Run, turn: Size) -> List<Size> {
  require turn <= run.moves.size
  claim every wafer: Size { result.has(wafer) == wants_move(run.layouts[turn], wafer) }
  claim is_in_order(run, turn, result)

  layout = run.layouts[turn]
  var wafers = layout.wafers_inside()
  if layout.stages.find(0) is some(next_to_load) { wafers.push(next_to_load) }
  wafers.sorted_by(wafer => (run.earliest_start(turn, wafer), wafer))
}

spec fn is_in_order(run: Run, turn: Size, wafers: [Size]) -> Bool {
  every later in 0..wafers.size {
    every earlier in 0..later {
      (run.earliest_start(turn, wafers[earlier]), wafers[earlier])
        <= (run.earliest_start(turn, wafers[later]), wafers[later])
    }
  }
}

fn judge(layout: Layout, wafer: Size) -> Verdict {
  claim is_right_verdict(layout, wafer, result)

  if layout.blocker(wafer) is some(occupant) { return :occupied(occupant) }
  if look_ahead(layout, wafer).order is some(order) { :allowed(order) } else { :refused }
}

// The run that the robot makes when it's left alone.
pub fn plan(tool: Tool) -> Run {
  claim result.tool == tool and result.last_layout().is_finished()
  claim is_robots_from(result, 0)
  claim terminates
  claim never panics except ["deep recursion"]

  var run = Run(tool)
  carry_on(edit run)
  run
}

// Puts an engineer's move in place of the one at this turn, and plans the rest afresh. The move is
// forced if the look-ahead refuses it.
pub fn overrule(edit run: Run, turn: Size, wafer: Size) {
  require turn <= run.moves.size and run.layouts[turn].can_move(wafer)
  claim keeps_the_past(old run, run, turn)
  claim turn < run.moves.size and run.moves[turn].wafer == wafer and run.moves[turn].is_by_hand
  claim (run.moves[turn].permit == :forced) == is_refused((old run).layouts[turn], wafer)
  claim is_robots_from(run, turn + 1)
  claim if run.moves[turn].permit == :forced {
    run.moves.size == turn + 1
  } else {
    run.last_layout().is_finished()
  }

  claim terminates
  claim never panics except ["deep recursion"]

  run.rewind(turn)
  if not add_if_allowed(edit run, wafer, is_by_hand: true) {
    // allow(slow-guard): Not even a forced move may enter a full chamber, and a lot is small.
    run.add_move(wafer, :forced, is_by_hand: true)
  }

  carry_on(edit run)
}

// After a forced move every move is refused, so this forces the soonest one at each turn until a
// circle has closed.
pub fn keep_forcing(edit run: Run) {
  claim keeps_the_past(old run, run, (old run).moves.size)
  claim every turn in (old run).moves.size..run.moves.size {
    run.moves[turn].permit == :forced and run.moves[turn].is_by_hand
  }

  claim if can_finish((old run).last_layout()) {
    run.moves.size == (old run).moves.size
  } else {
    has_circle(run.last_layout())
  }

  claim terminates
  claim never panics

  proof only_forcing_dooms(run, run.moves.size)
  while run.follows_forcing(run.moves.size) and find_circles(run.last_layout()).is_empty() {
    invariant run.follows_forcing(run.moves.size) == not can_finish((old run).last_layout())
    decreases run.last_layout().moves_left()

    proof if every it in 0..run.last_layout().wafer_count() { not run.last_layout().can_move(it) } {
      standstill_has_circle(run.last_layout())
    }

    wafer = queue(run, run.moves.size).first_where(it => run.last_layout().can_move(it)) else return
    proof no_move_rescues(run.last_layout(), wafer)
    run.add_move(wafer, :forced, is_by_hand: true)
  }
}

// Forgets the moves from this turn on, and lets the robot choose them again.
pub fn replan_from(edit run: Run, turn: Size) {
  require turn <= run.moves.size
  claim keeps_the_past(old run, run, turn) and is_robots_from(run, turn)
  claim if can_finish((old run).layouts[turn]) { run.last_layout().is_finished() }
  claim terminates
  claim never panics except ["deep recursion"]

  run.rewind(turn)
  carry_on(edit run)
}

// Adds moves until the lot has finished or none is allowed.
fn carry_on(edit run: Run) {
  claim adds_only_cleared(old run, run)
  claim if can_finish((old run).last_layout()) {
    run.last_layout().is_finished()
  } else {
    run.moves.size == (old run).moves.size
  }

  while add_soonest_allowed(edit run) {
    invariant adds_only_cleared(old run, run)
    invariant can_finish(run.last_layout()) == can_finish((old run).last_layout())
    invariant can_finish(run.last_layout()) or run.moves.size == (old run).moves.size
    decreases run.last_layout().moves_left()
  }
}

fn add_soonest_allowed(edit run: Run) -> Bool {
  claim adds_only_cleared(old run, run)
  claim result
    == (can_finish((old run).last_layout()) and not (old run).last_layout().is_finished())
  claim run.moves.size == (old run).moves.size + Int(result)
  claim if result { can_finish(run.last_layout()) }

  spec layout = run.last_layout()
  proof some_move_is_allowed(layout)
  wafers = queue(run, run.moves.size)
  for at, wafer in wafers {
    invariant run == old run
    invariant every passed in wafers[..at] { not is_allowed(layout, passed) }

    proof first_is_soonest(run, wafers[at..])
    if add_if_allowed(edit run, wafer) { return true }
  }

  false
}

fn add_if_allowed(edit run: Run, wafer: Size, is_by_hand: Bool = false) -> Bool {
  spec turn = (old run).moves.size
  claim result == is_allowed((old run).last_layout(), wafer)
  claim keeps_the_past(old run, run, turn) and run.moves.size == turn + Int(result)
  claim result or identical(run, old run)
  claim if result {
    run.moves[turn].wafer == wafer
      and run.moves[turn].is_by_hand == is_by_hand
      and run.moves[turn].permit != :forced
      and run.moves[turn].start == (old run).earliest_start(turn, wafer)
  }

  if not run.last_layout().can_move(wafer) { return false }
  order = look_ahead(run.last_layout(), wafer).order else return false
  run.add_move(wafer, :cleared(order), is_by_hand)
  true
}

// The robot never forces a move, nor changes one that has been made.
spec fn adds_only_cleared(before: Run, after: Run) -> Bool {
  keeps_the_past(before, after, before.moves.size) and is_robots_from(after, before.moves.size)
}

spec fn keeps_the_past(before: Run, after: Run, until: Int) -> Bool {
  after.tool == before.tool
    and until <= min(before.moves.size, after.moves.size)
    and (every turn in 0..until { after.moves[turn] == before.moves[turn] })
    and every turn in 0..=until { after.layouts[turn] == before.layouts[turn] }
}

// From this turn on, every move is the one that the robot should choose.
spec fn is_robots_from(run: Run, first: Size) -> Bool {
  every turn in first..run.moves.size {
    run.moves[turn].permit != :forced
      and not run.moves[turn].is_by_hand
      and is_soonest(
        run.moves[..turn],
        run.layouts[turn],
        run.moves[turn].wafer,
        run.moves[turn].start,
      )
  }
}

// No allowed move could start sooner, and none of an earlier wafer could start at the same time.
spec fn is_soonest(earlier: [Move], layout: Layout, wafer: Size, start: Int) -> Bool {
  every other in 0..layout.wafer_count() {
    if is_allowed(layout, other) {
      not is_free_by(earlier, other, if other < wafer { start } else { start - 1 })
    }
  }
}
