import ./planner { keep_forcing, overrule, plan }
import ./samples { Routes, generated_tool, hop_to, tool_of }
import ./tool { Tool }

test "a chamber is blocked while its finished wafer waits for the next one" {
  // The second wafer is done in C at 14, and the arm can't come for it until B is emptied at 26.
  run = plan(tool_of(["AB", "CB"]))
  expect end_time(run) == 40
  expect usage_of(run, 1) == Usage { visits: 2, working: 20, blocked: 0, empty: 20 }
  expect usage_of(run, 2) == Usage { visits: 1, working: 10, blocked: 12, empty: 18 }
}

test "in a deadlock the clock stops when the last chamber does" {
  var run = plan(tool_of(["AB", "BA"]))
  overrule(edit run, 1, hop_to(1, 'B'))
  expect [time_at(run, 0), time_at(run, 1), time_at(run, 2)] == [0, 2, 14]
  expect usage_of(run, 0) == Usage { visits: 1, working: 10, blocked: 2, empty: 2 }
}

test "a wafer that isn't next to load doesn't hold the clock back" {
  routes: List<Text> = ["AB", "BA", "A", "C"]
  var run = plan(tool_of(routes[..each(3, 4)]))
  overrule(edit run, 1, hop_to(1, 'B'))
  expect time_at(run, 2) == 14
}

// Watches a chamber for one second after another, with a timer that's set from the recipe.
fn stopwatch(run: Run, chamber: Size) -> Usage {
  var usage = Usage { visits: 0, working: 0, blocked: 0, empty: 0 }
  var timer: Int? = none
  for second in 0..end_time(run) {
    for turn, move in run.moves {
      if move.from == :chamber(chamber) and move.start == second { timer = none }
      if move.to == :chamber(chamber) and move.start + run.tool.transfer_seconds == second {
        step = run.moves[..turn].count(earlier => earlier.wafer == move.wafer)
        timer = run.tool.recipe_of(move.wafer).steps[step].seconds
        usage.visits += 1
      }
    }

    match timer {
      none => usage.empty += 1
      some(0) => usage.blocked += 1
      some(seconds) => (usage.working, timer) = (usage.working + 1, seconds - 1)
    }
  }

  usage
}

test "the totals agree with a stopwatch" (routes: Routes, times: [u8; 5], pick: u8) {
  var recipes = generated_tool(routes).recipes
  for edit recipe in recipes {
    for at, edit step in recipe.steps { step.seconds = times[at] % 12 + 1 }
  }

  var run = plan(Tool { ..generated_tool(routes), recipes })
  (turn, wafer) = (Size(pick / 4) % run.moves.size, Size(pick % 4))
  if run.layouts[turn].first_move(wafer) is some(hop) { overrule(edit run, turn, hop) }
  for chamber in 0..4 { expect usage_of(run, chamber) == stopwatch(run, chamber) }
}
