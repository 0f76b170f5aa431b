// Lemmas for the proofs of each chamber's times.
part of run

// Between two moves to a chamber, the wafer that came first is lifted out.
pub proof fn chamber_is_emptied_first(run: Run, first: Size, second: Size) {
  require first < second < run.moves.size
  require run.moves[first].to is :chamber(_) and run.moves[second].to == run.moves[first].to
  claim any turn in first + 1..=second { run.moves[turn].wafer == run.moves[first].wafer }

  if stays_until(run, first, second) { stays_put(run, first, second) }
}

proof fn stays_put(run: Run, first: Size, until: Size) {
  require first < until <= run.moves.size
  require stays_until(run, first, until)

  spec wafer = run.moves[first].wafer
  claim wafer < run.layouts[until].wafer_count()
    and run.layouts[until].place(wafer) == run.moves[first].to

  if until > first + 1 { stays_put(run, first, until - 1) }
}

// A chamber is full at a turn just when a move has brought it a wafer that hasn't moved since.
pub proof fn full_means_stayed(run: Run, chamber: Size, until: Size) {
  require until <= run.moves.size
  claim (run.layouts[until].occupant(:chamber(chamber)) is not none) == any turn in 0..until {
    run.moves[turn].to == :chamber(chamber) and stays_until(run, turn, until)
  }

  if run.layouts[until].occupant(:chamber(chamber)) is some(wafer) {
    was_brought(run, wafer, until)
  }

  prove every turn in 0..until {
    if run.moves[turn].to == :chamber(chamber) and stays_until(run, turn, until) {
      run.layouts[until].occupant(:chamber(chamber)) is not none
    }
  } by {
    stays_put(run, turn, until)
  }
}

proof fn was_brought(run: Run, wafer: Size, until: Size) {
  require until <= run.moves.size and run.layouts[until].is_inside(wafer)
  claim any turn in 0..until {
    run.moves[turn].wafer == wafer
      and run.moves[turn].to == run.layouts[until].place(wafer)
      and stays_until(run, turn, until)
  }

  if until > 0 and run.moves[until - 1].wafer != wafer { was_brought(run, wafer, until - 1) }
}

pub proof fn step_takes_time(run: Run, turn: Size) {
  require turn < run.moves.size and run.moves[turn].to is :chamber(_)
  claim recipe_seconds(run, turn) > 0

  // A move to a chamber begins one of the recipe's steps, and each of those takes time.
  recipe_is_followed(run, run.moves[turn].wafer, turn)
}
