// Lemmas for why the robot always has a move, and takes the soonest.
part of planner

// The robot has a move to make just when the lot can finish and hasn't yet.
proof fn some_move_is_allowed(layout: Layout) {
  claim (can_finish(layout) and not layout.is_finished())
    == any hop: Hop { is_allowed(layout, hop) }

  if not can_finish(layout) {
    prove every hop: Hop {
      if layout.can_move(hop) { not can_finish(layout.after(hop)) }
    } by {
      no_move_rescues(layout, hop)
    }
  } else if layout.is_empty() and layout.stages.find(0) is some(next) {
    lone_wafer_can_finish(layout.after(Hop(next, layout.next_places(next)[0])), next)
  }
}

// `rest` is the end of the queue, and has every allowed move.
proof fn first_is_soonest(run: Run, rest: [Hop]) {
  require rest.size > 0 and is_in_order(run, run.moves.size, rest)
  require every hop in rest { is_wanted(run.last_layout(), hop) }
  require every other: Hop {
    if is_allowed(run.last_layout(), other) { rest.has(other) }
  }

  spec earlier = run.moves[..run.moves.size]
  spec start = run.earliest_start(run.moves.size, rest[0].wafer)
  claim is_soonest(earlier, run.last_layout(), rest[0], start)

  prove every other in rest {
    (start, rest[0].wafer) <= (run.earliest_start(run.moves.size, other.wafer), other.wafer)
  }

  prove every other in rest {
    not is_free_by(
      earlier,
      other.wafer,
      if other.wafer < rest[0].wafer { start } else { start - 1 },
    )
  }
}
