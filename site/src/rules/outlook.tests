import ./planner { keep_forcing, overrule, plan }
import ./samples { hop_out, hop_to, tool_of }

fn outlooks(run: Run) -> List<Str> {
  List.filled_by(run.layouts.size, turn => match outlook_at(run, turn) {
    :running => "running"
    :finished => "finished"
    :doomed => "doomed"
    :deadlock(_) => "deadlock"
  })
}

test "an empty tool isn't a finished lot while a wafer is still to load" {
  expect outlooks(plan(tool_of(["A", "A"])))
    == ["running", "running", "running", "running", "finished"]
}

test "a forced run is doomed until its circle closes" {
  var run = plan(tool_of(["ABC", "CBA"]))
  overrule(edit run, 1, hop_to(1, 'C'))
  keep_forcing(edit run)
  expect outlooks(run) == ["running", "running", "doomed", "deadlock"]
}

test "a deadlock is still announced while a wafer outside the circle is forced through" {
  var run = plan(tool_of(["AB", "BA", "C"]))
  for at, hop in [hop_to(1, 'B'), hop_to(2, 'C'), hop_out(2)] { overrule(edit run, at + 1, hop) }
  expect outlooks(run) == ["running", "running", "deadlock", "deadlock", "deadlock"]
}
