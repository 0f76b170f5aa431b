// Lemmas for the proofs of each chamber's times.
part of run

// Between two moves to a chamber, the wafer that came first is lifted out.
pub proof fn chamber_is_emptied_first(run: Run, first: Size, second: Size) {
  require first < second < run.moves.size
  require run.moves[first].to is :chamber(_) and run.moves[second].to == run.moves[first].to
  claim any turn in first + 1..=second { run.moves[turn].wafer == run.moves[first].wafer }

  if every turn in first + 1..second { run.moves[turn].wafer != run.moves[first].wafer } {
    stays_put(run, first, second)
  }
}

proof fn stays_put(run: Run, first: Size, until: Size) {
  require first < until <= run.moves.size
  require every turn in first + 1..until { run.moves[turn].wafer != run.moves[first].wafer }

  spec wafer = run.moves[first].wafer
  claim wafer < run.layouts[until].wafer_count()
    and run.layouts[until].place(wafer) == run.moves[first].to

  if until > first + 1 { stays_put(run, first, until - 1) }
}

pub proof fn step_takes_time(run: Run, turn: Size) {
  require turn < run.moves.size and run.moves[turn].to is :chamber(_)
  claim recipe_seconds(run, turn) > 0

  recipe_is_followed(run, run.moves[turn].wafer, turn)
}
