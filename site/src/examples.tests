import ./report
import ./rules/planner { plan }
import ./rules/samples { hop_to }
import ./rules/trial { look_ahead }
import ./rules/verdict { candidates }

test "every example has a refused move to show" {
  run = plan(each(Example.all).tool())
  expect List
    .filled_by(run.moves.size, turn => candidates(run, turn))
    .any(wanted => wanted.any(candidate => candidate.verdict == :refused))
}

test "the passing place needs a wafer to step aside" {
  trial = look_ahead(plan(Example.passing_place.tool()).layouts[1], hop_to(1, 'D'))
  expect trial.order is not none and trial.steps.any(step => step.event is :guess(_, _))
}

test "Twin etch's moves and totals go by the chamber that was really used" {
  run = plan(Example.twin_etch.tool())
  expect report.move_rows(run).map(row => "W{row.wafer + 1} {row.to} {row.start}") == [
    "W1 Etch A 0", "W2 Etch B 5", "W1 Rinse 35", "W1 Etch A 60", "W2 Rinse 65", "W3 Etch B 70",
    "W1 Unload port 75", "W2 Etch A 90", "W2 Unload port 105", "W3 Rinse 110", "W3 Etch A 135",
    "W3 Unload port 150",
  ]
  sheet = report.spreadsheet(run).replace("\r", "").lines().map(line => Text(line))
  expect sheet[5] == `5,65,W2,Etch B,Rinse,20,0,"W1, W2"`
  expect sheet[15..18] == ["Etch A,4,60,0,95", "Etch B,2,60,30,65", "Rinse,3,60,0,95"]
}
