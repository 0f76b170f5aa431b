import ./planner { keep_forcing, overrule, plan }
import ./samples { tool_of }

fn outlooks(run: Run) -> List<Str> {
  List.filled_by(run.layouts.size, turn => match outlook_at(run, turn) {
    :running => "running"
    :finished => "finished"
    :doomed => "doomed"
    :deadlock(_) => "deadlock"
  })
}

test "an empty tool isn't a finished lot while a wafer is still to load" {
  expect outlooks(plan(tool_of(["A", "A"])))
    == ["running", "running", "running", "running", "finished"]
}

test "a forced run is doomed until its circle closes" {
  var run = plan(tool_of(["ABC", "CBA"]))
  overrule(edit run, 1, 1)
  keep_forcing(edit run)
  expect outlooks(run) == ["running", "running", "doomed", "deadlock"]
}

test "a deadlock is still announced while a wafer outside the circle is forced through" {
  var run = plan(tool_of(["AB", "BA", "C"]))
  for (turn, wafer) in [(1, 1), (2, 2), (3, 2)] { overrule(edit run, turn, wafer) }
  expect outlooks(run) == ["running", "running", "deadlock", "deadlock", "deadlock"]
}
