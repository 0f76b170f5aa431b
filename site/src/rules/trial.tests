import random
import ./samples { Routes, generated_tool, layout_of }

fn story(trial: Trial) -> Text {
  trial.steps
    .map(step => match step.event {
      :suppose(wafer) => "suppose {wafer}"
      :run_out(wafer, _) => "out {wafer}"
      :advance(wafer) => "try {wafer}"
      :dead_end(circle) => "circle of {circle.wafers.size}"
      :tried_before => "again"
      :take_back(wafer) => "back {wafer}"
      :found => "found"
      :exhausted => "exhausted"
    })
    .join(", ")
}

test "wafers with clear roads leave one after another" {
  trial = look_ahead(layout_of(["ABA", "BC"], [0]), 1)
  expect story(trial) == "suppose 1, out 1, out 0, found"
  expect trial.order == some([1, 1, 0, 0, 0])
}

test "a move that closes a circle has no finishing order" {
  trial = look_ahead(layout_of(["ABA", "ABA"], [0, 0]), 1)
  expect story(trial) == "suppose 1, circle of 2, exhausted" and trial.order is none
}

test "a circle is seen before it closes" {
  trial = look_ahead(layout_of(["ABC", "CBA"], [0]), 1)
  expect story(trial)
    == "suppose 1, try 0, circle of 2, back 0, try 1, circle of 2, back 1, exhausted"
}

test "a wafer can step aside to let another pass" {
  trial = look_ahead(layout_of(["ABC", "CA"], [0]), 1)
  expect story(trial) == "suppose 1, try 0, out 1, out 0, found"
}

test "a wafer doesn't wait for itself when a chamber comes twice running" {
  expect story(look_ahead(layout_of(["BAA"], [0]), 0)) == "suppose 0, out 0, found"
}

test "steps within one chamber aren't tried in every order" {
  layout = layout_of(["AAAAAAAB", "BBBBBBBC", "CCCCCCCD", "DDDDDDDA"], [0, 1, 2])
  trial = look_ahead(layout, 3)

  // Each wafer has six such steps, to try and to take back.
  expect trial.order is none and trial.steps.size == 4 * 6 * 2 + 3
}

// The slow way tries every move at every turn, and knows nothing of circles or clear roads.
fn can_finish(layout: Layout) -> Bool {
  inside = layout.wafers_inside()
  inside.is_empty()
    or inside.any(wafer => layout.can_move(wafer) and can_finish(layout.after(wafer)))
}

test "a move is refused only if no order at all would finish" (routes: Routes, picks: [u8; 24]) {
  var layout = Layout(generated_tool(routes))
  for pick in picks {
    wafer = Size(pick % 4)
    if not layout.can_move(wafer) { continue }
    expect (look_ahead(layout, wafer).order is not none) == can_finish(layout.after(wafer))
    layout = layout.after(wafer)
  }
}

// Generated routes are mostly easy. These start with four wafers inside and long roads ahead.
test "an order isn't missed when it lies beyond several dead ends" {
  set_time_limit(120s)
  var rng = random.new(1), found_late = 0
  for _ in 0..3000 {
    var routes: List<Text> = ["A", "B", "C", "D"]
    for edit route in routes {
      for _ in 0..3 {
        route.add(["A", "B", "C", "D", "E", "F", "E", "F"][rng.below(8)])
      }
    }

    layout = layout_of(routes.map(route => route[..]), [0, 1, 2])
    trial = look_ahead(layout, 3)
    expect (trial.order is not none) == can_finish(layout.after(3))
    if trial.order is not none and trial.steps.count(step => step.event is :take_back(_)) > 1 {
      found_late += 1
    }
  }

  expect found_late > 50
}

test "a position that's reached in two ways is searched once" {
  trial = look_ahead(layout_of(["ABCDE", "EDCBA"], [0]), 1)
  expect story(trial).contains("try 1, try 0, again, back 0")
}
