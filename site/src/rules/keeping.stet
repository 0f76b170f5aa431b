// Carries an engineer's moves by hand over to a tool that has been edited.
part of planner

// `run` is the edited tool's, and its first `count` moves are the kept ones. `wanted` is the number
// of the old run's last move by hand, and is 0 if it had none.
pub data Kept { run: Run, count: Size, wanted: Size }

// Makes the old run's moves again, up to its last by hand or the first that can't be kept, and lets
// the robot plan the rest. `origins` has the position that each of the tool's chambers had before.
pub fn keep_moves(before: Run, tool: Tool, origins: [Size?]) -> Kept {
  wanted = before.moves.find_last_where(move => move.is_by_hand).map(turn => turn + 1) else 0
  var run = Run(tool)
  for move in before.moves[..wanted] {
    to = place_now(move.to, origins) else break
    if not add_again(edit run, Hop(move.wafer, to), move) { break }
  }

  count = run.moves.size
  carry_on(edit run)
  Kept { run, count, wanted }
}

// It's none for a chamber that has been removed.
fn place_now(place: Place, origins: [Size?]) -> Place? {
  :chamber(chamber) = place else return place
  :chamber(try origins.find(chamber))
}

// `hop` is the move `was`, in the edited tool. Only an engineer may force a move, so one that's now
// refused is added only if it was forced before.
fn add_again(edit run: Run, hop: Hop, was: Move) -> Bool {
  turn = run.moves.size
  if not was.is_by_hand and add_soonest_allowed(edit run) {
    if run.moves[turn].hop() == hop { return true }
    run.rewind(turn)
  }

  if add_if_allowed(edit run, hop, is_by_hand: true) { return true }
  if was.permit != :forced or not run.last_layout().can_move(hop) { return false }
  run.add_move(hop, :forced, is_by_hand: true)
  true
}
