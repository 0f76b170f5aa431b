import ./samples { first_hop, tool_of }
import ./trial { look_ahead }

fn run_of(routes: [Text], moved: [Size]) -> Run {
  var run = Run(tool_of(routes))
  for wafer in moved {
    hop = first_hop(run.last_layout(), wafer)
    order = look_ahead(run.last_layout(), hop).order else panic("the move is refused")
    run.add_move(hop, :cleared(order))
  }

  run
}

test "a move waits for the arm and for its wafer, and no longer" {
  run = run_of(["AB", "C"], [0, 1, 0, 1, 0])
  expect run.moves.map(move => (move.start, move.arrival, move.done))
    == [(0, 2, 12), (2, 4, 14), (12, 14, 24), (14, 16, 16), (24, 26, 26)]
}

test "rewinding forgets the later moves" {
  var run = run_of(["AB", "C"], [0, 1, 0, 1])
  run.rewind(1)
  expect run == run_of(["AB", "C"], [0])
}
