import random
import ./rules/layout { Layout }
import ./rules/samples { first_hop, hop_to, layout_of, possible_hops, tool_of }
import ./rules/tool { Place }
import ./rules/trial { look_ahead }

// The trial of loading the second wafer, once the first is in.
fn sentences(routes: [Str]) -> List<Text> {
  layout = layout_of(routes, [0])
  trial = look_ahead(layout, first_hop(layout, 1))
  List.filled_by(trial.steps.size, at => narrate(tool_of(routes), trial, at))
}

test "an allowed move's story ends by saying so" {
  expect sentences(["ABC", "CA"]) == [
    "Suppose W2 moves to C.",
    "No road is clear. Try W1 in B.",
    "W2 has a clear road: A → Unload port.",
    "W1 has a clear road: C → Unload port.",
    "No wafer is left inside, so the move is allowed.",
  ]
}

test "a refused move's story calls a repeated position a dead end" {
  story = sentences(["ABCDE", "EDCBA"])
  expect story.has("Dead end: this position has been tried already.")
  expect story.last() == "No order finishes every wafer, so the move is refused."
}

fn places_in(layout: Layout) -> List<Place> {
  List.filled_by(layout.wafer_count(), wafer => layout.place(wafer))
}

test "a trial never leaves a guess untried without saying why, and the reason is true" {
  set_time_limit(120s)
  var rng = random.new(1), skips = 0
  for _ in 0..300 {
    var routes: List<Text> = ["A", "B", "C"]
    for edit route in routes {
      for _ in 0..4 { route.push('A' + u8(rng.below(4))) }
    }

    tool = tool_of(routes.map(route => route[..]))
    trial = look_ahead(Layout(tool).after(hop_to(0, 'A')).after(hop_to(1, 'B')), hop_to(2, 'C'))
    for at, step in trial.steps {
      is_explained = narrate(tool, trial, at).ends_with(
        ". That step changed nothing for the others, so no other guess here can do better."
      )
      :take_back(wafer) = step.event else {
        expect not is_explained
        continue
      }

      expect is_explained
        == (places_in(step.layout.after(first_hop(step.layout, wafer))) == places_in(step.layout))

      // Guesses go in the wafers' order.
      has_more = possible_hops(step.layout).any(it => it.wafer > wafer)
      tries_more = trial.steps[at + 1].event is :advance(_)
      expect tries_more == (has_more and not is_explained)
      if has_more and is_explained { skips += 1 }
    }
  }

  expect skips > 20
}
