import ./samples { hop_out, hop_to, tool_of }

test "an allowed move that's chosen by hand isn't forced" {
  var run = plan(tool_of(["A", "B"]))
  overrule(edit run, 1, hop_out(0))
  expect run.moves.map(move => move.wafer) == [0, 0, 1, 1]
  expect run.moves[1].is_by_hand and run.moves[1].permit == :cleared([])
}

test "after a forced move the robot stops, and forcing on closes the circle" {
  var run = plan(tool_of(["ABC", "CBA"]))
  overrule(edit run, 1, hop_to(1, 'C'))
  expect run.moves.size == 2 and find_circles(run.last_layout()).is_empty()
  keep_forcing(edit run)
  expect run.moves.size == 3 and find_circles(run.last_layout())[0].wafers == [0, 1]
}

test "nothing is forced in a run that can still finish" {
  var run = plan(tool_of(["ABC", "CBA"]))
  run.rewind(each(0..3))
  before = copy run
  keep_forcing(edit run)
  expect run == before
}
