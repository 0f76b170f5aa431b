import random
import ./rules/layout { Hop, Layout }
import ./rules/samples { first_hop, hop_to, layout_of, possible_hops, random_step, tool_of }
import ./rules/trial { look_ahead }

// The trial of loading the second wafer, once the first is in.
fn sentences(routes: [Text]) -> List<Text> {
  layout = layout_of(routes, [0])
  trial = look_ahead(layout, first_hop(layout, 1))
  List.filled_by(trial.steps.size, at => narrate(tool_of(routes), trial, at))
}

test "an allowed move's story ends by saying so" {
  expect sentences(["ABC", "CA"]) == [
    "Suppose W2 moves to C.",
    "No road is clear. Try W1 in B.",
    "W2 has a clear road: A → Unload port.",
    "W1 has a clear road: C → Unload port.",
    "No wafer is left inside, so the move is allowed.",
  ]
}

test "a refused move's story calls a repeated position a dead end" {
  story = sentences(["ABCDE", "EDCBA"])
  expect story.has("Dead end: this position has been tried already.")
  expect story.last() == "No order finishes every wafer, so the move is refused."
}

test "a story says why it doesn't try a step within one chamber, and counts those on the way out" {
  expect sentences(["A[AC]B", "BA"])[1]
    == "No road is clear, and a step within one chamber makes no room. Try W1 in C."
  expect sentences(["AAACB", "BA"])[1]
    == "No road is clear, and a step within one chamber makes no room. Try W1 in C, after 2 more steps in A."
  expect sentences(["AAB", "BBA"])[1]
    == "Dead end: however long W1 and W2 stay in their chambers, each way out is held by another of them."
}

test "a story names the wafers of a trap that it meets again, or that makes it give up" {
  routes: List<Text> = ["FABCDE", "ABCDE", "EDCBA"]
  trial = look_ahead(layout_of(routes, [0, 1]), hop_to(2, 'E'))
  story = List.filled_by(trial.steps.size, at => narrate(tool_of(routes), trial, at))
  expect story.has(
    "Dead end: the position of W2 and W3 has been tried already, and the others can’t help."
  )
  expect story.has(
    "W2 and W3 can’t both finish, wherever the others go, so no other guess here can do better."
  )
}

// Each free chamber that a wafer could leave for, with the steps that it would first do in its own.
fn possible_guesses(layout: Layout) -> List<(Hop, Size)> {
  var guesses = List<(Hop, Size)>()
  for wafer in layout.wafers_inside() {
    var stayed = copy layout, stays: Size = 0
    stay = Hop(wafer, layout.place(wafer))
    loop {
      for hop in possible_hops(stayed) {
        if hop.wafer == wafer and hop != stay { guesses.push((hop, stays)) }
      }

      if not stayed.can_move(stay) { break }
      stayed = stayed.after(stay)
      stays += 1
    }
  }

  guesses
}

test "a trial never leaves a guess untried without saying why, and the reason is true" {
  set_time_limit(120s)
  has_choices = each(false, true)
  var rng = random.new(1), skips = 0, stays_put_off = 0
  for _ in 0..3000 {
    var routes: List<Text> = ["A", "B", "C"]
    for edit route in routes {
      for _ in 0..4 {
        if has_choices and rng.below(2) == 0 {
          route.add(random_step(edit rng, 4))
        } else {
          route.push('A' + u8(rng.below(4)))
        }
      }
    }

    tool = tool_of(routes)
    trial = look_ahead(Layout(tool).after(hop_to(0, 'A')).after(hop_to(1, 'B')), hop_to(2, 'C'))
    var guesses = List<(Hop, Size)>()
    for at, step in trial.steps {
      if step.event is :guess(hop, stays) {
        before = trial.steps[at - 1].layout
        is_first = trial.steps[at - 1].event is not :take_back(_)
        expect not is_first or (hop, stays) == possible_guesses(before)[0]
        guesses.push((hop, stays))

        could_stay = possible_hops(before).any(it => it.to == before.place(it.wafer))
        expect narrate(tool, trial, at).contains("within one chamber makes no room") == could_stay
        if could_stay { stays_put_off += 1 }
      }

      if step.event is not :take_back(_) { continue }
      guess = guesses.pop() else panic("nothing was guessed")
      possible = possible_guesses(step.layout)
      untried = possible[(possible.find(guess) else panic("it wasn't possible")) + 1..]
      if trial.steps[at + 1].event is :guess(hop, stays) {
        expect untried.first() == (hop, stays)
        continue
      }

      is_explained = narrate(tool, trial, at + 1)
        .ends_with(" finish, wherever the others go, so no other guess here can do better.")
      expect is_explained == not untried.is_empty()
      expect possible_hops(step.layout).all(hop => look_ahead(step.layout, hop).order is none)
      if is_explained { skips += 1 }
    }
  }

  expect skips > 20 and stays_put_off > 20
}
