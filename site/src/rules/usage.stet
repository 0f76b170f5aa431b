// How each chamber spends a run: working on a wafer, blocked by a finished one, or empty.
import ./layout { Hop }
import ./run { Run, chamber_is_emptied_first, recipe_seconds, stays_until, step_takes_time }

// One wafer's time in a chamber, which began with the move at `turn`. The chamber works from
// `arrival` to `done`, and is blocked from then until the arm sets out for the wafer at `left`. If
// the arm never does, the stay is cut short, and `left` is the run's end.
pub data Stay {
  key turn: Size,
  wafer: Size,
  chamber: Size,
  arrival: Int,
  done: Int,
  left: Int,
  is_cut_short: Bool,
}

pub fn Stay.working(self) -> Int { @done - @arrival }
pub fn Stay.blocked(self) -> Int { @left - @done }

pub data Usage { visits: Int, working: Int, blocked: Int, empty: Int }

// A run that's cut short still lasts until its chambers have finished what they began.
pub fn end_time(run: Run) -> Int {
  claim every move in run.moves { move.done <= result }
  claim if run.moves.is_empty() {
    result == 0
  } else {
    any move in run.moves { move.done == result }
  }

  run.moves.map(move => move.done).max() else 0
}

// The clock at a turn. Once nothing can move, it runs on to the end.
pub fn time_at(run: Run, turn: Size) -> Int {
  spec is_stuck = every hop: Hop { not run.layouts[turn].can_move(hop) }

  claim result
    == if is_stuck { end_time(run) } else if turn == 0 { 0 } else { run.moves[turn - 1].arrival }

  // The clock never runs backward as the turns are stepped through.
  claim if turn > 0 { run.moves[turn - 1].arrival <= result }
  claim if turn < run.moves.size { result <= run.moves[turn].start }

  layout = run.layouts[turn]
  for wafer in 0..layout.wafer_count() {
    invariant every hop: Hop { hop.wafer >= wafer or not layout.can_move(hop) }

    if layout.first_move(wafer) is not none { return run.moves[..turn].last()?.arrival else 0 }
  }

  end_time(run)
}

// A stay works for the time of its recipe's step, and lasts until its wafer's next move begins.
spec fn is_stay(run: Run, stay: Stay) -> Bool {
  stay.turn < run.moves.size
    and run.moves[stay.turn].to == :chamber(stay.chamber)
    and stay.wafer == run.moves[stay.turn].wafer
    and stay.arrival == run.moves[stay.turn].arrival
    and stay.done - stay.arrival == recipe_seconds(run, stay.turn)
    and is_departure(run, stay.turn, stay.left)
    and stay.is_cut_short == stays_until(run, stay.turn, run.moves.size)
}

// The start of the wafer's first move after this turn, or the run's end if it has none.
pub spec fn is_departure(run: Run, turn: Size, time: Int) -> Bool {
  wafer = run.moves[turn].wafer
  is_a_start = any later in turn + 1..run.moves.size {
    run.moves[later].wafer == wafer and time == run.moves[later].start
  }

  (is_a_start or time == end_time(run)) and every later in turn + 1..run.moves.size {
    if run.moves[later].wafer == wafer { time <= run.moves[later].start }
  }
}

// What the recipes ask of a chamber, in the moves before a turn.
spec fn work_asked(run: Run, chamber: Size, until: Int) -> Int {
  range_list(0, until).sum(turn => if run.moves[turn].to == :chamber(chamber) {
    recipe_seconds(run, turn)
  } else {
    0
  })
}

spec fn are_apart(found: [Stay]) -> Bool {
  every later in 0..found.size {
    every earlier in 0..later {
      if found[earlier].chamber == found[later].chamber {
        found[earlier].left < found[later].arrival
      }
    }
  }
}

spec fn working_in(found: [Stay], chamber: Size) -> Int {
  found.sum(stay => if stay.chamber == chamber { stay.done - stay.arrival } else { 0 })
}

spec fn blocked_in(found: [Stay], chamber: Size) -> Int {
  found.sum(stay => if stay.chamber == chamber { stay.left - stay.done } else { 0 })
}

pub fn stays(run: Run) -> List<Stay> {
  claim every stay in result { is_stay(run, stay) }

  // Each move to a chamber begins just one stay.
  claim result.map(stay => Int(stay.turn))
    == range_list(0, run.moves.size).filter(turn => run.moves[turn].to is :chamber(_))
  claim every chamber: Size {
    working_in(result, chamber) == work_asked(run, chamber, run.moves.size)
  }

  // No time is negative, and by the clock too, a chamber never holds two wafers.
  claim every stay in result { 0 < stay.arrival < stay.done <= stay.left <= end_time(run) }
  claim are_apart(result)

  end = end_time(run)
  var found = List<Stay>()
  for turn, move in run.moves {
    invariant every stay in found { is_stay(run, stay) and stay.turn < turn }
    invariant every stay in found { 0 < stay.arrival < stay.done <= stay.left <= end }
    invariant every chamber: Size { working_in(found, chamber) == work_asked(run, chamber, turn) }
    invariant are_apart(found)

    :chamber(chamber) = move.to else continue
    departure = run.moves[turn + 1..].first_where(later => later.wafer == move.wafer)?.start
    left = departure else end
    proof step_takes_time(run, turn)
    prove is_departure(run, turn, left)
    prove every stay in found {
      if stay.chamber == chamber { stay.left <= move.start }
    } by {
      chamber_is_emptied_first(run, stay.turn, turn)
    }

    found.push(Stay {
      turn,
      wafer: move.wafer,
      chamber,
      arrival: move.arrival,
      done: move.done,
      left,
      is_cut_short: departure is none,
    })
  }

  found
}

pub fn usage_of(run: Run, chamber: Size) -> Usage {
  claim result.visits == stays(run).count(stay => stay.chamber == chamber)
  claim result.working == work_asked(run, chamber, run.moves.size)
  claim result.blocked == blocked_in(stays(run), chamber)
  claim result.working + result.blocked + result.empty == end_time(run)
  claim result.blocked >= 0 and result.empty >= 0

  here = stays(run).filter(stay => stay.chamber == chamber)
  working = here.sum(stay => stay.working())
  blocked = here.sum(stay => stay.blocked())
  prove working == working_in(stays(run), chamber)
  proof stays_fit(stays(run), chamber, end_time(run))
  Usage { visits: here.size, working, blocked, empty: end_time(run) - working - blocked }
}

// Stays that don't overlap can't add up to more than the time by which they're all over.
proof fn stays_fit(found: [Stay], chamber: Size, end: Int) {
  require are_apart(found) and end >= 0
  require every stay in found {
    stay.arrival >= 0 and (stay.chamber != chamber or stay.left <= end)
  }

  claim working_in(found, chamber) + blocked_in(found, chamber) <= end

  if found.last() is some(last) {
    stays_fit(
      found[..found.size - 1],
      chamber,
      if last.chamber == chamber { last.arrival } else { end },
    )
  }
}
