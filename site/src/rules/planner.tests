import random
import ./samples { Routes, generated_tool, hop_out, hop_to, possible_hops, random_step, tool_of }
import ./verdict { candidates, refusals }

test "a wafer is held back until the one ahead has made its return visit" {
  run = plan(tool_of(["ABA", "ABA"]))
  expect run.moves.map(move => move.wafer) == [0, 0, 0, 0, 1, 1, 1, 1]
  expect candidates(run, 1).map(it => (it.hop.wafer, it.verdict))
    == [(1, :occupied(0)), (0, :allowed([hop_to(0, 'A'), hop_out(0)]))]
  expect candidates(run, 2).map(it => (it.hop.wafer, it.verdict))
    == [(1, :refused), (0, :allowed([hop_out(0)]))]
}

// Checks the move list by itself, without the layouts that the rules go by.
fn check_moves(run: Run) {
  var holders: List<Size?> = List.filled(run.tool.chambers.size, none)
  for move in run.moves {
    if move.from is :chamber(chamber) { expect holders[chamber].take() == move.wafer }
    if move.to is :chamber(chamber) {
      expect holders[chamber] is none
      holders[chamber] = move.wafer
    }
  }
}

test "left alone, the robot finishes every wafer" (routes: Routes, lot: [u8; 7]) {
  tool = Tool { ..generated_tool(routes), lot: lot.map(recipe => Size(recipe % 4)) }
  run = plan(tool)
  check_moves(run)
  for wafer in 0..lot.size {
    visited = run.moves.filter(move => move.wafer == wafer).map(move => move.to)
    steps = tool.recipe_of(wafer).steps
    expect visited.size == steps.size + 1 and visited.last() == :unload_port
    for at, step in steps {
      expect visited[at] is :chamber(chamber) and step.chambers().has(chamber)
    }
  }
}

test "every refusal, if forced, ends in a circle, and no allowed move does" (routes: Routes) {
  planned = plan(generated_tool(routes))
  for turn in 0..planned.moves.size {
    for candidate in candidates(planned, turn) {
      if candidate.verdict is :occupied(_) { continue }
      var run = copy planned
      overrule(edit run, turn, candidate.hop)
      keep_forcing(edit run)
      check_moves(run)
      expect find_circles(run.last_layout()).is_empty() == (candidate.verdict != :refused)
    }
  }
}

test "when two moves could start together, the earlier wafer goes first" {
  // At 20 s the arm comes free, the first wafer is done and the third could be loaded.
  run = plan(Tool { ..tool_of(["A", "B", "C"]), transfer_seconds: 10 })
  expect candidates(run, 2).map(it => (it.hop.wafer, it.start)) == [(0, 20), (2, 20), (1, 30)]
  expect run.moves[2].wafer == 0
}

test "each listed chamber is a separate move, and the robot doesn't wait for the preferred one" {
  run = plan(tool_of(["B", "[BCA]"]))
  expect candidates(run, 1).map(it => (it.hop, it.start, it.verdict is :allowed(_))) == [
    (hop_to(1, 'B'), 2, false),
    (hop_to(1, 'C'), 2, true),
    (hop_to(1, 'A'), 2, true),
    (hop_out(0), 12, true),
  ]
  expect run.moves[1].hop() == hop_to(1, 'C')
}

// The first of these moves that can start soonest, worked out from the move list.
fn soonest(earlier: [Move], hops: [Hop]) -> Hop? {
  arm_is_free = earlier.last()?.arrival else 0
  hops.min_by(hop => max(arm_is_free, earlier.last_where(it => it.wafer == hop.wafer)?.done else 0))
}

test "with choices, the robot and forcing on both take the soonest move, and the first on a tie" {
  set_time_limit(120s)
  var rng = random.new(1), forced_choices = 0
  for _ in 0..150 {
    // The first two wafers meet head-on, so that they can be doomed while the others have room.
    var routes: List<Text> = ["ABC", "CBA", "", ""]
    for edit route in routes {
      for _ in 0..2 { route.add(random_step(edit rng, 6)) }
    }

    planned = plan(Tool { ..tool_of(routes), transfer_seconds: 5 })
    check_moves(planned)
    all_refused = refusals(planned)
    for turn, move in planned.moves {
      refused = all_refused[turn]
      allowed = possible_hops(planned.layouts[turn]).filter(hop => not refused.has(hop))
      expect soonest(planned.moves[..turn], allowed) == move.hop()
      for hop in refused {
        var run = copy planned
        overrule(edit run, turn, hop)
        keep_forcing(edit run)
        check_moves(run)
        expect not find_circles(run.last_layout()).is_empty()
        for later in turn + 1..run.moves.size {
          possible = possible_hops(run.layouts[later])
          expect soonest(run.moves[..later], possible) == run.moves[later].hop()
          if possible.count(it => it.wafer == run.moves[later].wafer) > 1 { forced_choices += 1 }
        }
      }
    }
  }

  expect forced_choices > 10
}
