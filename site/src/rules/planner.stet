// Decides the arm's next move: the soonest one that the look-ahead allows.
import ./circle { find_circles, has_circle, standstill_has_circle }
import ./finishing { can_finish, finishes, lone_wafer_can_finish, no_move_rescues }
import ./layout { Hop, Layout }
import ./memory { Memory }
import ./queue { is_in_order, is_wanted, queue }
import ./run { Move, Run, is_free_by, only_forcing_dooms, recipe_is_followed }
import ./tool { Place, Tool }
import ./trial { look_ahead_with }
import ./verdict { is_allowed, is_refused }

part by_hand, keeping, planner_spec, proofs/planner, proofs/keeping

// The run that the robot makes when it's left alone.
pub fn plan(tool: Tool) -> Run {
  claim result.tool == tool and result.last_layout().is_finished()
  claim is_robots_from(result, 0) and is_planned(result)
  claim terminates
  claim never panics except ["deep recursion"]

  var run = Run(tool), memory = Memory(run.layouts[0])
  carry_on(edit run, edit memory)
  run
}

// Forgets the moves from this turn on, and lets the robot choose them again.
pub fn replan_from(edit run: Run, turn: Size) {
  require turn <= run.moves.size
  claim keeps_the_past(old run, run, turn) and is_robots_from(run, turn)
  claim if can_finish((old run).layouts[turn]) { run.last_layout().is_finished() }
  claim if is_planned(old run) { is_planned(run) }
  claim terminates
  claim never panics except ["deep recursion"]

  var memory = Memory(run.layouts[0])
  run.rewind(turn)
  carry_on(edit run, edit memory)
}

// Adds moves until the lot has finished or none is allowed.
fn carry_on(edit run: Run, edit memory: Memory) {
  proved require memory.is_for(run.layouts[0])
  claim memory.is_for(run.layouts[0])
  claim adds_only_cleared(old run, run)
  claim if can_finish((old run).last_layout()) {
    run.last_layout().is_finished()
  } else {
    run.moves.size == (old run).moves.size
  }

  while add_soonest_allowed(edit run, edit memory) {
    invariant can_finish(run.last_layout()) == can_finish((old run).last_layout())
    invariant can_finish(run.last_layout()) or run.moves.size == (old run).moves.size
    decreases run.last_layout().moves_left()
  }
}

fn add_soonest_allowed(edit run: Run, edit memory: Memory) -> Bool {
  proved require memory.is_for(run.layouts[0])
  claim memory.is_for(run.layouts[0])
  claim adds_only_cleared(old run, run)
  claim result
    == (can_finish((old run).last_layout()) and not (old run).last_layout().is_finished())
  claim run.moves.size == (old run).moves.size + Int(result)
  claim if result { can_finish(run.last_layout()) }

  spec layout = run.last_layout()
  proof some_move_is_allowed(layout)
  hops = queue(run, run.moves.size)
  for at, hop in hops {
    invariant run == old run
    invariant every passed in hops[..at] { not is_allowed(layout, passed) }

    proof first_is_soonest(run, hops[at..])
    if add_if_allowed(edit run, hop, edit memory) { return true }
  }

  false
}

fn add_if_allowed(edit run: Run, hop: Hop, edit memory: Memory, is_by_hand: Bool = false) -> Bool {
  proved require memory.is_for(run.layouts[0])
  spec turn = (old run).moves.size
  claim memory.is_for(run.layouts[0])
  claim result == is_allowed((old run).last_layout(), hop)
  claim keeps_the_past(old run, run, turn) and run.moves.size == turn + Int(result)
  claim result or identical(run, old run)
  claim if result {
    run.moves[turn].hop() == hop
      and run.moves[turn].is_by_hand == is_by_hand
      and run.moves[turn].permit != :forced
      and run.moves[turn].start == (old run).earliest_start(turn, hop.wafer)
  }

  if not run.last_layout().can_move(hop) { return false }
  order =
    look_ahead_with(run.last_layout(), hop, edit memory, keeps_steps: false).order else return false
  run.add_move(hop, :cleared(order), is_by_hand)
  true
}
