import ./samples { Routes, generated_tool, hop_out, hop_to, tool_of }

test "a wafer is held back until the one ahead has made its return visit" {
  run = plan(tool_of(["ABA", "ABA"]))
  expect run.moves.map(move => move.wafer) == [0, 0, 0, 0, 1, 1, 1, 1]
  expect candidates(run, 1).map(it => (it.hop.wafer, it.verdict))
    == [(1, :occupied(0)), (0, :allowed([hop_to(0, 'A'), hop_out(0)]))]
  expect candidates(run, 2).map(it => (it.hop.wafer, it.verdict))
    == [(1, :refused), (0, :allowed([hop_out(0)]))]
}

test "an allowed move that's chosen by hand isn't forced" {
  var run = plan(tool_of(["A", "B"]))
  overrule(edit run, 1, hop_out(0))
  expect run.moves.map(move => move.wafer) == [0, 0, 1, 1]
  expect run.moves[1].is_by_hand and run.moves[1].permit == :cleared([])
}

test "after a forced move the robot stops, and forcing on closes the circle" {
  var run = plan(tool_of(["ABC", "CBA"]))
  overrule(edit run, 1, hop_to(1, 'C'))
  expect run.moves.size == 2 and find_circles(run.last_layout()).is_empty()
  keep_forcing(edit run)
  expect run.moves.size == 3 and find_circles(run.last_layout())[0].wafers == [0, 1]
}

// Checks the move list by itself, without the layouts that the rules go by.
fn check_moves(run: Run) {
  var holders: List<Size?> = List.filled(run.tool.chambers.size, none)
  for move in run.moves {
    if move.from is :chamber(chamber) { expect holders[chamber].take() == move.wafer }
    if move.to is :chamber(chamber) {
      expect holders[chamber] is none
      holders[chamber] = move.wafer
    }
  }
}

test "left alone, the robot finishes every wafer" (routes: Routes, lot: [u8; 7]) {
  tool = Tool { ..generated_tool(routes), lot: lot.map(recipe => Size(recipe % 4)) }
  run = plan(tool)
  check_moves(run)
  for wafer in 0..lot.size {
    visited = run.moves.filter(move => move.wafer == wafer).map(move => move.to)
    steps = tool.recipe_of(wafer).steps
    expect visited.size == steps.size + 1 and visited.last() == :unload_port
    for at, step in steps {
      expect visited[at] is :chamber(chamber) and step.chambers().has(chamber)
    }
  }
}

test "every refusal, if forced, ends in a circle, and no allowed move does" (routes: Routes) {
  planned = plan(generated_tool(routes))
  for turn in 0..planned.moves.size {
    for candidate in candidates(planned, turn) {
      if candidate.verdict is :occupied(_) { continue }
      var run = copy planned
      overrule(edit run, turn, candidate.hop)
      keep_forcing(edit run)
      check_moves(run)
      expect find_circles(run.last_layout()).is_empty() == (candidate.verdict != :refused)
    }
  }
}

test "when two moves could start together, the earlier wafer goes first" {
  // At 20 s the arm comes free, the first wafer is done and the third could be loaded.
  run = plan(Tool { ..tool_of(["A", "B", "C"]), transfer_seconds: 10 })
  expect candidates(run, 2).map(it => (it.hop.wafer, it.start)) == [(0, 20), (2, 20), (1, 30)]
  expect run.moves[2].wafer == 0
}

test "nothing is forced in a run that can still finish" {
  var run = plan(tool_of(["ABC", "CBA"]))
  run.rewind(each(0..3))
  before = copy run
  keep_forcing(edit run)
  expect run == before
}
