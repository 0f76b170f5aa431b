import random
import ./rules/layout { Hop, Layout }
import ./rules/samples { first_hop, hop_to, layout_of, possible_hops, random_step, tool_of }
import ./rules/trial { look_ahead }

// The trial of loading the second wafer, once the first is in.
fn sentences(routes: [Str]) -> List<Text> {
  layout = layout_of(routes, [0])
  trial = look_ahead(layout, first_hop(layout, 1))
  List.filled_by(trial.steps.size, at => narrate(tool_of(routes), trial, at))
}

test "an allowed move's story ends by saying so" {
  expect sentences(["ABC", "CA"]) == [
    "Suppose W2 moves to C.",
    "No road is clear. Try W1 in B.",
    "W2 has a clear road: A → Unload port.",
    "W1 has a clear road: C → Unload port.",
    "No wafer is left inside, so the move is allowed.",
  ]
}

test "a refused move's story calls a repeated position a dead end" {
  story = sentences(["ABCDE", "EDCBA"])
  expect story.has("Dead end: this position has been tried already.")
  expect story.last() == "No order finishes every wafer, so the move is refused."
}

test "a story names each chamber that's tried, and gives no reason to stop where there's a choice" {
  expect sentences(["A[AC]B", "BA"])[1..5] == [
    "No road is clear. Try W1 in A.",
    "Dead end: W1 waits for W2, which waits for W1.",
    "Put W1 back in A.",
    "No road is clear. Try W1 in C.",
  ]
}

test "a trial never leaves a guess untried without saying why, and the reason is true" {
  set_time_limit(120s)
  has_choices = each(false, true)
  var rng = random.new(1), skips = 0, stays_by_choice = 0
  for _ in 0..if has_choices { 600 } else { 300 } {
    var routes: List<Text> = ["A", "B", "C"]
    for edit route in routes {
      for _ in 0..4 {
        if has_choices and rng.below(2) == 0 {
          route.add(random_step(edit rng, 4))
        } else {
          route.push('A' + u8(rng.below(4)))
        }
      }
    }

    tool = tool_of(routes.map(route => route[..]))
    trial = look_ahead(Layout(tool).after(hop_to(0, 'A')).after(hop_to(1, 'B')), hop_to(2, 'C'))
    var guesses = List<Hop>()
    for at, step in trial.steps {
      is_explained = narrate(tool, trial, at).ends_with(
        ". That step changed nothing for the others, so no other guess here can do better."
      )
      if step.event is :advance(hop) {
        // Guesses go in the wafers' order, and then in the step's.
        is_first = trial.steps[at - 1].event is not :take_back(_)
        expect not is_first or hop == possible_hops(trial.steps[at - 1].layout)[0]
        guesses.push(hop)
      }

      :take_back(wafer) = step.event else {
        expect not is_explained
        continue
      }

      guess = guesses.pop() else panic("nothing was guessed")
      stayed = guess.to == step.layout.place(wafer)
      had_choice = tool.recipe_of(wafer).steps[step.layout.stages[wafer]].alternatives.size > 0
      expect is_explained == (stayed and not had_choice)
      if stayed and had_choice { stays_by_choice += 1 }

      possible = possible_hops(step.layout)
      untried = possible[(possible.find(guess) else panic("it wasn't possible")) + 1..]
      if untried.first() is some(next) and not is_explained {
        expect trial.steps[at + 1].event == :advance(next)
      } else {
        expect trial.steps[at + 1].event is not :advance(_)
        expect untried.all(hop => look_ahead(step.layout, hop).order is none)
        if not untried.is_empty() { skips += 1 }
      }
    }
  }

  expect skips > 20 and (stays_by_choice > 20) == has_choices
}
