// Lemmas for why the robot always has a move, and takes the soonest.
part of planner

// The robot has a move to make just when the lot can finish and hasn't yet.
proof fn some_move_is_allowed(layout: Layout) {
  claim (can_finish(layout) and not layout.is_finished())
    == any wafer in 0..layout.wafer_count() { is_allowed(layout, wafer) }

  if not can_finish(layout) {
    prove every wafer in 0..layout.wafer_count() {
      if layout.can_move(wafer) { not can_finish(layout.after(wafer)) }
    } by {
      no_move_rescues(layout, wafer)
    }
  } else if layout.is_empty() and layout.stages.find(0) is some(next) {
    lone_wafer_can_finish(layout.after(next), next)
  }
}

// `rest` is the end of the queue, and has every allowed move.
proof fn first_is_soonest(run: Run, rest: [Size]) {
  require rest.size > 0 and is_in_order(run, run.moves.size, rest)
  require every other in 0..run.last_layout().wafer_count() {
    if is_allowed(run.last_layout(), other) { rest.has(other) }
  }

  spec earlier = run.moves[..run.moves.size]
  spec start = run.earliest_start(run.moves.size, rest[0])
  claim is_soonest(earlier, run.last_layout(), rest[0], start)

  prove every other in rest {
    (start, rest[0]) <= (run.earliest_start(run.moves.size, other), other)
  }

  prove every other in rest {
    not is_free_by(earlier, other, if other < rest[0] { start } else { start - 1 })
  }
}
