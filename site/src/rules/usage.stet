// How each chamber spends a run: working on a wafer, blocked by a finished one, or empty.
import ./run { Run }

// One wafer's time in a chamber, which began with the move at `turn`. The chamber works from
// `arrival` to `done`, and is blocked from then until the arm sets out for the wafer at `left`.
pub data Stay { key turn: Size, wafer: Size, chamber: Size, arrival: Int, done: Int, left: Int }

pub fn Stay.working(self) -> Int { @done - @arrival }
pub fn Stay.blocked(self) -> Int { @left - @done }

pub data Usage { visits: Int, working: Int, blocked: Int, empty: Int }

// A run that's cut short still lasts until its chambers have finished what they began.
pub fn end_time(run: Run) -> Int { run.moves.map(move => move.done).max() else 0 }

// The clock at a turn. Once nothing can move, it runs on to the end.
pub fn time_at(run: Run, turn: Size) -> Int {
  layout = run.layouts[turn]
  for wafer in 0..layout.wafer_count() {
    if layout.can_move(wafer) { return run.moves[..turn].last()?.arrival else 0 }
  }

  end_time(run)
}

pub fn stays(run: Run) -> List<Stay> {
  end = end_time(run)
  var found = List<Stay>()
  for turn, move in run.moves {
    :chamber(chamber) = move.to else continue
    left = run.moves[turn + 1..].first_where(later => later.wafer == move.wafer)?.start else end
    found.push(Stay {
      turn,
      wafer: move.wafer,
      chamber,
      arrival: move.arrival,
      done: move.done,
      left,
    })
  }

  found
}

pub fn usage_of(run: Run, chamber: Size) -> Usage {
  here = stays(run).filter(stay => stay.chamber == chamber)
  working = here.sum(stay => stay.working())
  blocked = here.sum(stay => stay.blocked())
  Usage { visits: here.size, working, blocked, empty: end_time(run) - working - blocked }
}
