// Carries an engineer's moves by hand over to a tool that has been edited.
part of planner

// `run` is the edited tool's, and its first `count` moves are the kept ones. `wanted` is the number
// of the old run's last move by hand, and is 0 if it had none.
pub data Kept { run: Run, count: Size, wanted: Size }

// Makes the old run's moves again, up to its last by hand or the first that can't be kept, and lets
// the robot plan the rest. `origins` has the position that each of the tool's chambers had before.
pub fn keep_moves(before: Run, tool: Tool, origins: [Size?]) -> Kept {
  claim result.run.tool == tool and is_planned(result.run)
  claim result.count <= result.wanted <= before.moves.size and result.count <= result.run.moves.size
  claim result.wanted == 0 or before.moves[result.wanted - 1].is_by_hand
  claim every turn in result.wanted..before.moves.size { not before.moves[turn].is_by_hand }

  // The kept moves are the old run's first, in order, and stop only at one that can't be kept.
  claim every turn in 0..result.count { is_kept(before.moves[turn], result.run, turn, origins) }
  claim result.count == result.wanted
    or not can_keep(before.moves[result.count], result.run.layouts[result.count], origins)
  claim is_robots_from(result.run, result.count)

  // No edit can make a deadlock of a run in which nothing was forced.
  claim if before.moves.all(move => move.permit != :forced) {
    result.run.last_layout().is_finished()
  }

  claim terminates
  claim never panics except ["deep recursion"]

  wanted = before.moves.find_last_where(move => move.is_by_hand).map(turn => turn + 1) else 0
  var run = Run(tool), memory = Memory(run.layouts[0])
  for at, move in before.moves[..wanted] {
    invariant run.tool == tool and run.moves.size == at
    invariant every turn in 0..at { is_kept(before.moves[turn], run, turn, origins) }

    to = place_now(move.to, origins) else break
    if not add_again(edit run, Hop(move.wafer, to), move, edit memory) { break }
  }

  count = run.moves.size
  proof only_forcing_dooms(run, count)
  carry_on(edit run, edit memory)
  Kept { run, count, wanted }
}

// It's none for a chamber that has been removed.
fn place_now(place: Place, origins: [Size?]) -> Place? {
  claim if result is some(now) { is_same_place(place, now, origins) }
  claim every now: Place {
    if is_same_place(place, now, origins) { result == now }
  }

  :chamber(chamber) = place else return place
  :chamber(try origins.find(chamber))
}

// `hop` is the move `was`, in the edited tool. Only an engineer may force a move, so one that's now
// refused is added only if it was forced before.
fn add_again(edit run: Run, hop: Hop, was: Move, edit memory: Memory) -> Bool {
  proved require memory.is_for(run.layouts[0])
  spec at = (old run).moves.size
  claim memory.is_for(run.layouts[0])
  claim result == may_repeat(was, (old run).last_layout(), hop)
  claim keeps_the_past(old run, run, at) and run.moves.size == at + Int(result)
  claim if result {
    run.moves[at].hop() == hop and is_marked_rightly(was, run, at)
  }

  turn = run.moves.size
  spec start = run.earliest_start(turn, hop.wafer)
  spec earlier = run.moves[..turn]
  spec layout = run.last_layout()

  // A move that was the robot's still is, if the robot makes it again by itself.
  if not was.is_by_hand and add_soonest_allowed(edit run, edit memory) {
    if run.moves[turn].hop() == hop { return true }
    proof if is_allowed(layout, hop) { no_other_is_soonest(run, turn, hop, start) }
    prove run.moves[..turn] == earlier
    run.rewind(turn)
  }

  prove run.moves[..turn] == earlier and run.earliest_start(turn, hop.wafer) == start
  if add_if_allowed(edit run, hop, edit memory, is_by_hand: true) { return true }
  if was.permit != :forced or not run.last_layout().can_move(hop) { return false }
  run.add_move(hop, :forced, is_by_hand: true)
  true
}

// If two chambers should name the same origin, which no draft's do, it's the first of them.
spec fn is_same_place(then: Place, now: Place, origins: [Size?]) -> Bool {
  match (then, now) {
    (:chamber(was), :chamber(at)) =>
      origins.get(at) == some(some(was)) and not origins[..at].has(was)
    else => then == now
  }
}

spec fn is_kept(was: Move, run: Run, turn: Size, origins: [Size?]) -> Bool {
  run.moves[turn].wafer == was.wafer
    and is_same_place(was.to, run.moves[turn].to, origins)
    and is_marked_rightly(was, run, turn)
}

spec fn is_marked_rightly(was: Move, run: Run, turn: Size) -> Bool {
  run.moves[turn].is_by_hand == (was.is_by_hand or not is_robots_choice(run, turn))
    and (run.moves[turn].permit != :forced or was.permit == :forced)
}

spec fn can_keep(was: Move, layout: Layout, origins: [Size?]) -> Bool {
  any to: Place {
    is_same_place(was.to, to, origins) and may_repeat(was, layout, Hop(was.wafer, to))
  }
}

spec fn may_repeat(was: Move, layout: Layout, hop: Hop) -> Bool {
  if was.permit == :forced { layout.can_move(hop) } else { is_allowed(layout, hop) }
}
