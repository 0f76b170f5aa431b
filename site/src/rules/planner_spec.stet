// What the planner's claims mean. None of this runs.
part of planner

// Every run that the page shows is like this: each move is by hand or is the robot's choice, and
// the robot has gone on for as long as it could.
spec fn is_planned(run: Run) -> Bool {
  has_ended(run) and every turn in 0..run.moves.size {
    run.moves[turn].is_by_hand or is_robots_choice(run, turn)
  }
}

spec fn has_ended(run: Run) -> Bool {
  run.last_layout().is_finished() or not can_finish(run.last_layout())
}

// From this turn on, every move is the one that the robot should choose.
spec fn is_robots_from(run: Run, first: Size) -> Bool {
  every turn in first..run.moves.size {
    not run.moves[turn].is_by_hand and is_robots_choice(run, turn)
  }
}

spec fn is_robots_choice(run: Run, turn: Size) -> Bool {
  move = run.moves[turn]
  move.permit != :forced
    and is_soonest(run.moves[..turn], run.layouts[turn], move.hop(), move.start)
}

// No allowed move could start sooner, and none that wins a tie could start at the same time.
spec fn is_soonest(earlier: [Move], layout: Layout, hop: Hop, start: Int) -> Bool {
  every other: Hop {
    if is_allowed(layout, other) {
      not is_free_by(
        earlier,
        other.wafer,
        if wins_tie(layout, other, hop) { start } else { start - 1 },
      )
    }
  }
}

spec fn wins_tie(layout: Layout, one: Hop, other: Hop) -> Bool {
  listed = layout.next_places(one.wafer)
  one.wafer < other.wafer
    or (one.wafer == other.wafer
      and any at in 0..listed.size { listed[at] == one.to and not listed[..=at].has(other.to) })
}

spec fn keeps_the_past(before: Run, after: Run, until: Int) -> Bool {
  after.tool == before.tool
    and until <= min(before.moves.size, after.moves.size)
    and (every turn in 0..until { after.moves[turn] == before.moves[turn] })
    and every turn in 0..=until { after.layouts[turn] == before.layouts[turn] }
}

// The robot never forces a move, nor changes one that has been made.
spec fn adds_only_cleared(before: Run, after: Run) -> Bool {
  keeps_the_past(before, after, before.moves.size) and is_robots_from(after, before.moves.size)
}
