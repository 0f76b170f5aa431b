import ./rules/samples { layout_of, tool_of }
import ./rules/trial { look_ahead }

// The trial of loading the second wafer, once the first is in.
fn sentences(routes: [Str]) -> List<Text> {
  trial = look_ahead(layout_of(routes, [0]), 1)
  List.filled_by(trial.steps.size, at => narrate(tool_of(routes), trial, at))
}

test "an allowed move's story ends by saying so" {
  expect sentences(["ABC", "CA"]) == [
    "Suppose W2 moves to C.",
    "No road is clear. Try W1 in B.",
    "W2 has a clear road: A → Unload port.",
    "W1 has a clear road: C → Unload port.",
    "No wafer is left inside, so the move is allowed.",
  ]
}

test "a refused move's story calls a repeated position a dead end" {
  story = sentences(["ABCDE", "EDCBA"])
  expect story.has("Dead end: this position has been tried already.")
  expect story.last() == "No order finishes every wafer, so the move is refused."
}
