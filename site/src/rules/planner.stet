// Decides the arm's next move: the soonest one that the look-ahead allows.
import ./circle { find_circles, has_circle, standstill_has_circle }
import ./finishing { can_finish, finishes, lone_wafer_can_finish, no_move_rescues }
import ./layout { Hop, Layout }
import ./memory { Memory }
import ./run { Move, Run, is_free_by, only_forcing_dooms, recipe_is_followed }
import ./tool { Place, Tool }
import ./trial { look_ahead_with }

part keeping, proofs/planner, proofs/keeping

pub type Verdict = allowed(order: List<Hop>) | refused | occupied(occupant: Size)

// A move that some wafer wants at a turn. `start` is the soonest that it could begin.
pub data Candidate { key hop: Hop, from: Place, start: Int, verdict: Verdict }

pub fn Candidate.has_room(self) -> Bool { @verdict is not :occupied(_) }

// Only one of these can be true of a move.
spec fn is_right_verdict(layout: Layout, hop: Hop, verdict: Verdict) -> Bool {
  match verdict {
    :allowed(order) => layout.can_move(hop) and finishes(layout.after(hop), order)
    :refused => is_refused(layout, hop)
    :occupied(other) =>
      other != hop.wafer and layout.is_inside(other) and layout.place(other) == hop.to
  }
}

spec fn is_allowed(layout: Layout, hop: Hop) -> Bool {
  layout.can_move(hop) and can_finish(layout.after(hop))
}

spec fn is_refused(layout: Layout, hop: Hop) -> Bool {
  layout.can_move(hop) and not can_finish(layout.after(hop))
}

// A wafer wants to move if it's inside, or is the first of those in the load port.
spec fn wants_move(layout: Layout, wafer: Size) -> Bool {
  layout.is_inside(wafer)
    or (wafer < layout.wafer_count()
      and layout.stages[wafer] == 0
      and every earlier in 0..wafer { layout.stages[earlier] > 0 })
}

// Each chamber of its next step is a separate move.
spec fn is_wanted(layout: Layout, hop: Hop) -> Bool {
  wants_move(layout, hop.wafer) and layout.next_places(hop.wafer).has(hop.to)
}

// Every move that's wanted at this turn, in the order that the robot considers them.
pub fn candidates(run: Run, turn: Size) -> List<Candidate> {
  spec now = run.layouts[turn]
  claim every hop: Hop {
    is_wanted(now, hop) == any it in result { it.hop == hop }
  }

  claim every it in result { is_right_verdict(now, it.hop, it.verdict) }
  claim every it in result {
    it.from == now.place(it.hop.wafer) and it.start == run.earliest_start(turn, it.hop.wafer)
  }

  layout = run.layouts[turn]
  hops = queue(run, turn)
  var judged = List<Candidate>(), memory = Memory(layout)
  for at, hop in hops {
    invariant judged.map(it => it.hop) == hops[..at]

    judged.push(Candidate {
      hop,
      from: layout.place(hop.wafer),
      start: run.earliest_start(turn, hop.wafer),
      verdict: judge(layout, hop, edit memory),
    })
  }

  judged
}

// The moves that are refused, at each turn.
pub fn refusals(run: Run) -> List<List<Hop>> {
  claim result.size == run.layouts.size
  claim every turn, refused in result {
    every hop: Hop { refused.has(hop) == is_refused(run.layouts[turn], hop) }
  }

  var memory = Memory(run.layouts[0])
  List.filled_by(run.layouts.size, turn => refused_at(run, turn, edit memory))
}

fn refused_at(run: Run, turn: Size, edit memory: Memory) -> List<Hop> {
  proved require memory.is_for(run.layouts[0])
  claim memory.is_for(run.layouts[0])
  claim every hop: Hop { result.has(hop) == is_refused(run.layouts[turn], hop) }

  layout = run.layouts[turn]
  hops = queue(run, turn)
  var refused = List<Hop>()
  for at, hop in hops {
    invariant every it: Hop {
      refused.has(it) == (hops[..at].has(it) and is_refused(layout, it))
    }

    if judge(layout, hop, edit memory) == :refused { refused.push(hop) }
  }

  refused
}

// The moves of the wafers inside, and of the next one in the load port.
fn queue(run: Run, turn: Size) -> List<Hop> {
  require turn <= run.moves.size
  claim every hop: Hop { result.has(hop) == is_wanted(run.layouts[turn], hop) }
  claim is_in_order(run, turn, result)

  layout = run.layouts[turn]
  var wafers = layout.wafers_inside()
  if layout.stages.find(0) is some(next_to_load) { wafers.push(next_to_load) }
  layout.hops_of(wafers).sorted_by(hop => rank(run, turn, hop))
}

// A tie goes to the wafer that's earlier in the lot, so that the tool is drained before it's fed,
// and then to the chamber that its step lists first.
fn rank(run: Run, turn: Size, hop: Hop) -> (Int, Size, Size) {
  preference = run.layouts[turn].next_places(hop.wafer).find(hop.to) else panic("it isn't listed")
  (run.earliest_start(turn, hop.wafer), hop.wafer, preference)
}

spec fn is_in_order(run: Run, turn: Size, hops: [Hop]) -> Bool {
  every later in 0..hops.size {
    every earlier in 0..later {
      rank(run, turn, hops[earlier]) <= rank(run, turn, hops[later])
    }
  }
}

fn judge(layout: Layout, hop: Hop, edit memory: Memory) -> Verdict {
  proved require memory.is_for(layout)
  claim memory.is_for(layout)
  claim is_right_verdict(layout, hop, result)

  if layout.blocker(hop) is some(occupant) { return :occupied(occupant) }
  if look_ahead_with(layout, hop, edit memory).order is some(order) {
    :allowed(order)
  } else {
    :refused
  }
}

// The run that the robot makes when it's left alone.
pub fn plan(tool: Tool) -> Run {
  claim result.tool == tool and result.last_layout().is_finished()
  claim is_robots_from(result, 0) and is_planned(result)
  claim terminates
  claim never panics except ["deep recursion"]

  var run = Run(tool), memory = Memory(run.layouts[0])
  carry_on(edit run, edit memory)
  run
}

// Puts an engineer's move in place of the one at this turn, and plans the rest afresh. The move is
// forced if the look-ahead refuses it.
pub fn overrule(edit run: Run, turn: Size, hop: Hop) {
  require turn <= run.moves.size and run.layouts[turn].can_move(hop)
  claim keeps_the_past(old run, run, turn)
  claim turn < run.moves.size and run.moves[turn].hop() == hop and run.moves[turn].is_by_hand
  claim (run.moves[turn].permit == :forced) == is_refused((old run).layouts[turn], hop)
  claim is_robots_from(run, turn + 1)
  claim if is_planned(old run) { is_planned(run) }
  claim if run.moves[turn].permit == :forced {
    run.moves.size == turn + 1
  } else {
    run.last_layout().is_finished()
  }

  claim terminates
  claim never panics except ["deep recursion"]

  var memory = Memory(run.layouts[0])
  run.rewind(turn)
  if not add_if_allowed(edit run, hop, edit memory, is_by_hand: true) {
    // allow(slow-guard): Not even a forced move may enter a full chamber, and a lot is small.
    run.add_move(hop, :forced, is_by_hand: true)
  }

  carry_on(edit run, edit memory)
}

// After a forced move every move is refused, so this forces the soonest one at each turn until a
// circle has closed.
pub fn keep_forcing(edit run: Run) {
  claim keeps_the_past(old run, run, (old run).moves.size)
  claim every turn in (old run).moves.size..run.moves.size {
    run.moves[turn].permit == :forced and run.moves[turn].is_by_hand
  }

  claim if can_finish((old run).last_layout()) {
    run.moves.size == (old run).moves.size
  } else {
    has_circle(run.last_layout())
  }

  claim if is_planned(old run) { is_planned(run) }
  claim terminates
  claim never panics

  proof only_forcing_dooms(run, run.moves.size)
  while run.follows_forcing(run.moves.size) and find_circles(run.last_layout()).is_empty() {
    invariant run.follows_forcing(run.moves.size) == not can_finish((old run).last_layout())
    decreases run.last_layout().moves_left()

    proof if every it: Hop { not run.last_layout().can_move(it) } {
      standstill_has_circle(run.last_layout())
    }

    hop = queue(run, run.moves.size).first_where(it => run.last_layout().can_move(it)) else return
    proof no_move_rescues(run.last_layout(), hop)
    run.add_move(hop, :forced, is_by_hand: true)
  }
}

// Forgets the moves from this turn on, and lets the robot choose them again.
pub fn replan_from(edit run: Run, turn: Size) {
  require turn <= run.moves.size
  claim keeps_the_past(old run, run, turn) and is_robots_from(run, turn)
  claim if can_finish((old run).layouts[turn]) { run.last_layout().is_finished() }
  claim if is_planned(old run) { is_planned(run) }
  claim terminates
  claim never panics except ["deep recursion"]

  var memory = Memory(run.layouts[0])
  run.rewind(turn)
  carry_on(edit run, edit memory)
}

// Adds moves until the lot has finished or none is allowed.
fn carry_on(edit run: Run, edit memory: Memory) {
  proved require memory.is_for(run.layouts[0])
  claim memory.is_for(run.layouts[0])
  claim adds_only_cleared(old run, run)
  claim if can_finish((old run).last_layout()) {
    run.last_layout().is_finished()
  } else {
    run.moves.size == (old run).moves.size
  }

  while add_soonest_allowed(edit run, edit memory) {
    invariant can_finish(run.last_layout()) == can_finish((old run).last_layout())
    invariant can_finish(run.last_layout()) or run.moves.size == (old run).moves.size
    decreases run.last_layout().moves_left()
  }
}

fn add_soonest_allowed(edit run: Run, edit memory: Memory) -> Bool {
  proved require memory.is_for(run.layouts[0])
  claim memory.is_for(run.layouts[0])
  claim adds_only_cleared(old run, run)
  claim result
    == (can_finish((old run).last_layout()) and not (old run).last_layout().is_finished())
  claim run.moves.size == (old run).moves.size + Int(result)
  claim if result { can_finish(run.last_layout()) }

  spec layout = run.last_layout()
  proof some_move_is_allowed(layout)
  hops = queue(run, run.moves.size)
  for at, hop in hops {
    invariant run == old run
    invariant every passed in hops[..at] { not is_allowed(layout, passed) }

    proof first_is_soonest(run, hops[at..])
    if add_if_allowed(edit run, hop, edit memory) { return true }
  }

  false
}

fn add_if_allowed(edit run: Run, hop: Hop, edit memory: Memory, is_by_hand: Bool = false) -> Bool {
  proved require memory.is_for(run.layouts[0])
  claim memory.is_for(run.layouts[0])
  spec turn = (old run).moves.size
  claim result == is_allowed((old run).last_layout(), hop)
  claim keeps_the_past(old run, run, turn) and run.moves.size == turn + Int(result)
  claim result or identical(run, old run)
  claim if result {
    run.moves[turn].hop() == hop
      and run.moves[turn].is_by_hand == is_by_hand
      and run.moves[turn].permit != :forced
      and run.moves[turn].start == (old run).earliest_start(turn, hop.wafer)
  }

  if not run.last_layout().can_move(hop) { return false }
  order = look_ahead_with(run.last_layout(), hop, edit memory).order else return false
  run.add_move(hop, :cleared(order), is_by_hand)
  true
}

// The robot never forces a move, nor changes one that has been made.
spec fn adds_only_cleared(before: Run, after: Run) -> Bool {
  keeps_the_past(before, after, before.moves.size) and is_robots_from(after, before.moves.size)
}

spec fn keeps_the_past(before: Run, after: Run, until: Int) -> Bool {
  after.tool == before.tool
    and until <= min(before.moves.size, after.moves.size)
    and (every turn in 0..until { after.moves[turn] == before.moves[turn] })
    and every turn in 0..=until { after.layouts[turn] == before.layouts[turn] }
}

// From this turn on, every move is the one that the robot should choose.
spec fn is_robots_from(run: Run, first: Size) -> Bool {
  every turn in first..run.moves.size {
    not run.moves[turn].is_by_hand and is_robots_choice(run, turn)
  }
}

spec fn is_robots_choice(run: Run, turn: Size) -> Bool {
  move = run.moves[turn]
  move.permit != :forced
    and is_soonest(run.moves[..turn], run.layouts[turn], move.hop(), move.start)
}

// Every run that the page shows is like this: each move is by hand or is the robot's choice, and
// the robot has gone on for as long as it could.
spec fn is_planned(run: Run) -> Bool {
  has_ended(run) and every turn in 0..run.moves.size {
    run.moves[turn].is_by_hand or is_robots_choice(run, turn)
  }
}

spec fn has_ended(run: Run) -> Bool {
  run.last_layout().is_finished() or not can_finish(run.last_layout())
}

// No allowed move could start sooner, and none that wins a tie could start at the same time.
spec fn is_soonest(earlier: [Move], layout: Layout, hop: Hop, start: Int) -> Bool {
  every other: Hop {
    if is_allowed(layout, other) {
      not is_free_by(
        earlier,
        other.wafer,
        if wins_tie(layout, other, hop) { start } else { start - 1 },
      )
    }
  }
}

spec fn wins_tie(layout: Layout, one: Hop, other: Hop) -> Bool {
  listed = layout.next_places(one.wafer)
  one.wafer < other.wafer
    or (one.wafer == other.wafer
      and any at in 0..listed.size { listed[at] == one.to and not listed[..=at].has(other.to) })
}
