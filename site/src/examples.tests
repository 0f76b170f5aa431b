import ./rules/planner { candidates, plan }
import ./rules/samples { hop_to }
import ./rules/trial { look_ahead }

test "every example has a refused move to show" {
  run = plan(each(Example.all).tool())
  expect List
    .filled_by(run.moves.size, turn => candidates(run, turn))
    .any(wanted => wanted.any(candidate => candidate.verdict == :refused))
}

test "the passing place needs a wafer to step aside" {
  trial = look_ahead(plan(Example.passing_place.tool()).layouts[1], hop_to(1, 'D'))
  expect trial.order is not none and trial.steps.any(step => step.event is :advance(_))
}
