// The rules that compare one run with another. They rest on the robot's having just one choice.
part of planner

// Saving a tool with no edit, under any name, changes no move and no time.
pub proof fn unedited_save_changes_nothing(before: Run, tool: Tool, origins: [Size?]) {
  require is_planned(before) and is_same_but_for_name(before.tool, tool)
  require origins.size == tool.chambers.size and every at, origin in origins { origin == some(at) }

  spec kept = keep_moves(before, tool, origins)
  claim kept.count == kept.wanted and have_same_moves(before, kept.run)

  unedited_moves_agree(before, kept.run, origins, kept.count)
  if kept.count < kept.wanted { unedited_move_can_be_kept(before, origins, kept.count) }
  robot_goes_on_alike(before, kept.run, kept.count)
}

// Planning again from the first move by hand gives the run that opening the tool would. `restored`
// is any run that meets the claims of `replan_from`.
pub proof fn restoring_gives_the_plan(run: Run, first: Size, restored: Run) {
  require is_planned(run) and keeps_the_past(run, restored, first)
  require every turn in 0..first { not run.moves[turn].is_by_hand }
  require is_planned(restored) and is_robots_from(restored, first)
  claim have_same_moves(restored, plan(run.tool))

  robot_goes_on_alike(restored, plan(run.tool), 0)
}

spec fn is_same_but_for_name(one: Tool, other: Tool) -> Bool {
  one.chambers == other.chambers
    and one.recipes == other.recipes
    and one.lot == other.lot
    and one.transfer_seconds == other.transfer_seconds
}

spec fn have_same_moves(one: Run, other: Run) -> Bool {
  one.moves.size == other.moves.size and agree_until(one, other, one.moves.size)
}

spec fn agree_until(one: Run, other: Run, until: Size) -> Bool {
  until <= min(one.moves.size, other.moves.size)
    and (every turn in 0..until { is_same_move(one.moves[turn], other.moves[turn]) })
    and one.layouts[until] == other.layouts[until]
}

// This leaves out only which finishing order was found.
spec fn is_same_move(one: Move, other: Move) -> Bool {
  (one.wafer, one.from, one.to) == (other.wafer, other.from, other.to)
    and (one.start, one.arrival, one.done) == (other.start, other.arrival, other.done)
    and one.is_by_hand == other.is_by_hand
    and (one.permit == :forced) == (other.permit == :forced)
}

proof fn robot_has_one_choice(one: Run, other: Run, turn: Size) {
  require agree_until(one, other, turn) and turn < min(one.moves.size, other.moves.size)
  require is_robots_choice(one, turn) and is_robots_choice(other, turn)
  claim one.moves[turn].hop() == other.moves[turn].hop()

  spec move = other.moves[turn]
  only_forcing_dooms(other, turn + 1)
  are_free_alike(one, other, turn)
  if one.moves[turn].hop() != move.hop() { no_other_is_soonest(one, turn, move.hop(), move.start) }
}

proof fn no_other_is_soonest(run: Run, turn: Size, hop: Hop, start: Int) {
  require turn < run.moves.size and is_robots_choice(run, turn) and hop != run.moves[turn].hop()
  require is_allowed(run.layouts[turn], hop) and is_free_by(run.moves[..turn], hop.wafer, start)
  claim not is_soonest(run.moves[..turn], run.layouts[turn], hop, start)

  spec move = run.moves[turn]
  spec layout = run.layouts[turn]
  only_forcing_dooms(run, turn + 1)
  prove is_allowed(layout, move.hop()) and is_free_by(run.moves[..turn], move.wafer, move.start)
  tie_has_a_winner(layout, hop, move.hop())
}

proof fn tie_has_a_winner(layout: Layout, one: Hop, other: Hop) {
  require one != other and layout.can_move(one) and layout.can_move(other)
  claim wins_tie(layout, one, other) or wins_tie(layout, other, one)
}

proof fn are_free_alike(one: Run, other: Run, turn: Size) {
  require agree_until(one, other, turn)
  claim every wafer: Size {
    every time: Int {
      is_free_by(one.moves[..turn], wafer, time) == is_free_by(other.moves[..turn], wafer, time)
    }
  }
}

// The same move, made after the same moves, has the same times and the same verdict.
proof fn same_hop_agrees(one: Run, other: Run, turn: Size) {
  require is_same_but_for_name(one.tool, other.tool)
  require agree_until(one, other, turn) and turn < min(one.moves.size, other.moves.size)
  require one.moves[turn].hop() == other.moves[turn].hop()
  claim is_robots_choice(one, turn) == is_robots_choice(other, turn)
  claim if one.moves[turn].is_by_hand == other.moves[turn].is_by_hand {
    agree_until(one, other, turn + 1)
  }

  only_forcing_dooms(one, turn + 1)
  only_forcing_dooms(other, turn + 1)
  are_free_alike(one, other, turn)
  prove one.layouts[turn + 1] == other.layouts[turn + 1]
  prove one.moves[turn].start == one.earliest_start(turn, one.moves[turn].wafer)
  prove other.moves[turn].start == other.earliest_start(turn, one.moves[turn].wafer)
  prove one.moves[turn].start == other.moves[turn].start
}

proof fn robot_goes_on_alike(one: Run, other: Run, turn: Size) {
  require is_same_but_for_name(one.tool, other.tool) and agree_until(one, other, turn)
  require is_robots_from(one, turn) and is_robots_from(other, turn)
  require has_ended(one) and has_ended(other)
  claim have_same_moves(one, other)
  decreases one.moves.size - turn

  some_move_is_allowed(one.layouts[turn])
  if turn < one.moves.size { only_forcing_dooms(one, turn + 1) }

  // If either run has another move, then one is allowed, so neither has ended.
  if turn < other.moves.size { only_forcing_dooms(other, turn + 1) }
  if turn < one.moves.size {
    robot_has_one_choice(one, other, turn)
    same_hop_agrees(one, other, turn)
    robot_goes_on_alike(one, other, turn + 1)
  }
}

proof fn unedited_moves_agree(before: Run, run: Run, origins: [Size?], until: Size) {
  require is_planned(before) and is_same_but_for_name(before.tool, run.tool)
  require every at, origin in origins { origin == some(at) }
  require until <= min(before.moves.size, run.moves.size)
  require every turn in 0..until { is_kept(before.moves[turn], run, turn, origins) }
  claim agree_until(before, run, until)

  if until > 0 {
    unedited_moves_agree(before, run, origins, until - 1)
    same_hop_agrees(before, run, until - 1)
  }
}

proof fn unedited_move_can_be_kept(run: Run, origins: [Size?], turn: Size) {
  require origins.size == run.tool.chambers.size
    and every at, origin in origins { origin == some(at) }
  require turn < run.moves.size
  claim can_keep(run.moves[turn], run.layouts[turn], origins)

  only_forcing_dooms(run, turn + 1)
  recipe_is_followed(run, run.moves[turn].wafer, turn)
  prove is_same_place(run.moves[turn].to, run.moves[turn].to, origins)
}
