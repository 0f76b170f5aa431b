// The moves that an engineer makes in place of the robot's.
part of planner

// Puts an engineer's move in place of the one at this turn, and plans the rest afresh. The move is
// forced if the look-ahead refuses it.
pub fn overrule(edit run: Run, turn: Size, hop: Hop) {
  require turn <= run.moves.size and run.layouts[turn].can_move(hop)
  claim keeps_the_past(old run, run, turn)
  claim turn < run.moves.size and run.moves[turn].hop() == hop and run.moves[turn].is_by_hand
  claim (run.moves[turn].permit == :forced) == is_refused((old run).layouts[turn], hop)
  claim is_robots_from(run, turn + 1)
  claim if is_planned(old run) { is_planned(run) }
  claim if run.moves[turn].permit == :forced {
    run.moves.size == turn + 1
  } else {
    run.last_layout().is_finished()
  }

  claim terminates
  claim never panics except ["deep recursion"]

  var memory = Memory(run.layouts[0])
  run.rewind(turn)
  if not add_if_allowed(edit run, hop, edit memory, is_by_hand: true) {
    // allow(slow-guard): Not even a forced move may enter a full chamber, and a lot is small.
    run.add_move(hop, :forced, is_by_hand: true)
  }

  carry_on(edit run, edit memory)
}

// After a forced move every move is refused, so this forces the soonest one at each turn until a
// circle has closed.
pub fn keep_forcing(edit run: Run) {
  claim keeps_the_past(old run, run, (old run).moves.size)
  claim every turn in (old run).moves.size..run.moves.size {
    run.moves[turn].permit == :forced and run.moves[turn].is_by_hand
  }

  claim if can_finish((old run).last_layout()) {
    run.moves.size == (old run).moves.size
  } else {
    has_circle(run.last_layout())
  }

  claim if is_planned(old run) { is_planned(run) }
  claim terminates
  claim never panics

  proof only_forcing_dooms(run, run.moves.size)
  while run.follows_forcing(run.moves.size) and find_circles(run.last_layout()).is_empty() {
    invariant run.follows_forcing(run.moves.size) == not can_finish((old run).last_layout())
    decreases run.last_layout().moves_left()

    proof if every it: Hop { not run.last_layout().can_move(it) } {
      standstill_has_circle(run.last_layout())
    }

    hop = queue(run, run.moves.size).first_where(it => run.last_layout().can_move(it)) else return
    proof no_move_rescues(run.last_layout(), hop)
    run.add_move(hop, :forced, is_by_hand: true)
  }
}
