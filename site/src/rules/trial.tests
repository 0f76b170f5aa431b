import random
import ./large_samples { random_banks, two_banks }
import ./samples {
  Routes, first_hop, generated_tool, hop_out, hop_to, layout_of, possible_hops, random_step,
  tool_of,
}
import ./tool { Tool, max_chambers, max_steps }

fn story(trial: Trial) -> Text {
  trial.steps
    .map(step => match step.event {
      :suppose(hop) => "suppose {hop.wafer}"
      :run_out(wafer, _) => "out {wafer}"
      :guess(hop, stays) => "{"stay, ".repeat(stays)}try {hop.wafer}"
      :dead_end(:circle(circle)) => "circle of {circle.wafers.size}"
      :dead_end(:boxed_in(wafers)) => "{wafers.size} boxed in"
      :dead_end(:tried_before(_)) => "again"
      :skip_rest(wafers) => "trap of {wafers.size}"
      :take_back(wafer) => "back {wafer}"
      :found => "found"
      :exhausted => "exhausted"
    })
    .join(", ")
}

test "wafers with clear roads leave one after another" {
  trial = look_ahead(layout_of(["ABA", "BC"], [0]), hop_to(1, 'B'))
  expect story(trial) == "suppose 1, out 1, out 0, found"
  expect trial.order
    == some([hop_to(1, 'C'), hop_out(1), hop_to(0, 'B'), hop_to(0, 'A'), hop_out(0)])
}

test "a move that closes a circle has no finishing order" {
  trial = look_ahead(layout_of(["ABA", "ABA"], [0, 0]), hop_to(1, 'A'))
  expect story(trial) == "suppose 1, circle of 2, exhausted" and trial.order is none
}

test "a circle is seen before it closes" {
  trial = look_ahead(layout_of(["ABC", "CBA"], [0]), hop_to(1, 'C'))
  expect story(trial)
    == "suppose 1, try 0, circle of 2, back 0, try 1, circle of 2, back 1, exhausted"
}

test "a wafer can step aside to let another pass" {
  trial = look_ahead(layout_of(["ABC", "CA"], [0]), hop_to(1, 'C'))
  expect story(trial) == "suppose 1, try 0, out 1, out 0, found"
}

test "a wafer doesn't wait for itself when a chamber comes twice running" {
  expect story(look_ahead(layout_of(["BAA"], [0]), hop_to(0, 'A'))) == "suppose 0, out 0, found"
}

test "steps within one chamber aren't tried in every order" {
  layout = layout_of(["AAAAAAAB", "BBBBBBBC", "CCCCCCCD", "DDDDDDDA"], [0, 1, 2])
  trial = look_ahead(layout, hop_to(3, 'D'))
  expect trial.order is none and story(trial) == "suppose 3, 4 boxed in, exhausted"
}

test "two full banks are refused without trying their steps in every order" {
  var layout = Layout(two_banks())
  for wafer in 0..5 { layout = layout.after(first_hop(layout, wafer)) }
  trial = look_ahead(layout, hop_to(5, 'F'))
  expect trial.order is none and story(trial) == "suppose 5, 6 boxed in, exhausted"
}

test "a wafer that has no part in a trap isn't moved about" {
  // W1 could wander between E and F, but W2 and W3 meet head-on.
  trial = look_ahead(layout_of(["EFEFEFA", "ABC", "CBA"], [0, 1]), hop_to(2, 'C'))
  expect story(trial).starts_with("suppose 2" + ", try 0".repeat(5))
  expect story(trial).ends_with("back 2" + ", back 0, trap of 2".repeat(5) + ", exhausted")
}

// The slow way tries every move at every turn, and knows nothing of circles or clear roads.
fn finishes_slowly(layout: Layout) -> Bool {
  layout.is_empty()
    or possible_hops(layout)
      .any(hop => layout.is_inside(hop.wafer) and finishes_slowly(layout.after(hop)))
}

test "a move is refused only if no order at all would finish" (routes: Routes, picks: [u8; 24]) {
  var layout = Layout(generated_tool(routes))
  for pick in picks {
    hop = layout.first_move(pick % 4) else continue
    expect (look_ahead(layout, hop).order is not none) == finishes_slowly(layout.after(hop))
    layout = layout.after(hop)
  }
}

// Generated routes are mostly easy. These start with four wafers inside and long roads ahead.
test "an order isn't missed when it lies beyond several dead ends" {
  set_time_limit(120s)
  var rng = random.new(1), found_late = 0
  for _ in 0..5000 {
    var routes: List<Text> = ["A", "B", "C", "D"]
    for edit route in routes {
      for _ in 0..3 {
        route.add(["A", "B", "C", "D", "E", "F", "E", "F"][rng.below(8)])
      }
    }

    layout = layout_of(routes, [0, 1, 2])
    trial = look_ahead(layout, hop_to(3, 'D'))
    expect (trial.order is not none) == finishes_slowly(layout.after(hop_to(3, 'D')))
    if trial.order is not none and trial.steps.count(step => step.event is :take_back(_)) > 1 {
      found_late += 1
    }
  }

  expect found_late > 50
}

// A wafer in a model that shares no code with Layout. `ahead` has each later step's chambers.
type Traveler { chamber: Size, ahead: List<List<Size>> }

fn can_clear(inside: List<Traveler>, edit seen: Set<List<Traveler>>) -> Bool {
  if inside.is_empty() { return true }
  if seen.has(inside) { return false }
  seen.add(inside)
  for at, traveler in inside {
    var others = copy inside
    others.remove(at)
    if traveler.ahead.is_empty() and can_clear(others, edit seen) { return true }
    for chamber in (traveler.ahead.first() else continue) {
      if others.any(other => other.chamber == chamber) { continue }
      var moved = copy inside
      moved[at] = Traveler { chamber, ahead: traveler.ahead[1..] }
      if can_clear(moved, edit seen) { return true }
    }
  }

  false
}

fn travelers_in(tool: Tool, layout: Layout) -> List<Traveler> {
  layout.wafers_inside().map(wafer => {
    :chamber(chamber) = layout.place(wafer) else panic("it isn't inside")
    steps = tool.recipe_of(wafer).steps[layout.stages[wafer]..]
    Traveler { chamber, ahead: steps.map(step => [step.chamber] + step.alternatives) }
  })
}

// Wafers mostly go forward, or hardly any layout with six inside could finish. So many steps in ten
// also list another chamber or two.
fn longest_route(edit rng: random.Rng, choices_in_ten: Int) -> Text {
  var route = "", chamber = rng.below(2)
  for _ in 0..max_steps {
    var listed = "{Char('A' + u8(chamber))}"
    if choices_in_ten > 0 and rng.below(10) < choices_in_ten {
      for _ in 0..=rng.below(2) {
        letter = 'A' + u8(rng.below(max_chambers))
        if not listed.has(letter) { listed.push(letter) }
      }
    }

    route.add("[{listed}]")
    chamber = (chamber + [0, 1, 1, 1, 1, 1, 2, 5][rng.below(8)]) % max_chambers
  }

  route
}

test "the verdicts match a model's with every chamber full, and with the longest recipes" {
  set_time_limit(120s)
  (choices_in_ten, tool_count) = each((0, 60), (3, 30))
  var rng = random.new(1)

  // These count the verdicts by the number of wafers inside.
  var allowed = [0; 7], refused = [0; 7]
  for _ in 0..tool_count {
    routes = List.filled_by(4, _ => longest_route(edit rng, choices_in_ten))
    lot = List.filled_by(12, _ => Size(rng.below(4)))
    tool = Tool { ..tool_of(routes), lot }
    var layout = Layout(tool)
    loop {
      var safe = List<Hop>()
      for hop in possible_hops(layout) {
        inside = travelers_in(tool, layout.after(hop))
        var seen = Set<List<Traveler>>()
        is_allowed = look_ahead(layout, hop).order is not none
        expect is_allowed == can_clear(inside, edit seen)
        if is_allowed { allowed[inside.size] += 1 } else { refused[inside.size] += 1 }
        if is_allowed { safe.push(hop) }
      }

      // Moving the latest wafer that's allowed keeps the tool crowded.
      layout = layout.after(safe.last() else break)
    }
  }

  // With choices, two wafers hardly ever trap each other.
  for inside in 2..=max_chambers {
    expect allowed[inside] > 20 and (refused[inside] > 20 or (inside == 2 and choices_in_ten > 0))
  }
}

test "a road is clear if each step has a chamber that's free, and takes the first of them" {
  trial = look_ahead(layout_of(["A[BDC][BA]", "BA"], [0]), hop_to(1, 'B'))
  expect trial.steps[1].event == :run_out(0, [:chamber(3), :chamber(0), :unload_port])
}

test "a wafer that could stay where it is makes way by the step's other chamber" {
  trial = look_ahead(layout_of(["A[AC]B", "BA"], [0]), hop_to(1, 'B'))
  expect story(trial) == "suppose 1, try 0, out 1, out 0, found"
}

test "a wafer makes way after as many steps in its own chamber as it takes" {
  trial = look_ahead(layout_of(["A[AB]ACB", "BA"], [0]), hop_to(1, 'B'))
  expect story(trial) == "suppose 1, stay, stay, try 0, out 1, out 0, found"
}

test "a position is told from another in which a wafer took the same step in another chamber" {
  trial = look_ahead(layout_of(["A[CD]CB", "BCA"], [0]), hop_to(1, 'B'))
  expect trial.order is some(order) and order[0] == hop_to(0, 'D')
}

test "a position that's reached in two ways is searched once" {
  trial = look_ahead(layout_of(["ABCDE", "EDCBA"], [0]), hop_to(1, 'E'))
  expect story(trial).contains("try 1, try 0, again, back 0")
}

// Whether the model finds that these wafers couldn't finish even with the tool to themselves.
fn are_trapped(tool: Tool, layout: Layout, wafers: [Size]) -> Bool {
  places = wafers.map(wafer => layout.place(wafer))
  alone = travelers_in(tool, layout).filter(it => places.has(:chamber(it.chamber)))
  var seen = Set<List<Traveler>>()
  alone.size == wafers.size and not can_clear(alone, edit seen)
}

// Whether a wafer's chamber held one with the same road ahead in the earlier layout.
fn stood_there(earlier: Layout, layout: Layout, wafer: Size) -> Bool {
  twin = earlier.occupant(layout.place(wafer)) else return false
  earlier.road_ahead(twin) == layout.road_ahead(wafer)
}

// Replays a trial as a reader would, from its events alone, to see that each step shows the layout
// that its sentence describes.
fn check_story(tool: Tool, real: Layout, moved: Hop) {
  trial = look_ahead(real, moved)
  expect trial.steps[0].event == :suppose(moved)
  var shown = copy real, guesses = List<(Hop, Layout, Layout)>(), order = List<Hop>()
  var given_up = List<Layout>(), order_sizes = List<Size>()
  for at, step in trial.steps {
    expect (step.event is :found | :exhausted) == (at == trial.steps.size - 1)
    match step.event {
      :suppose(hop) => shown = shown.after(hop)
      :run_out(wafer, road) => {
        for place in road {
          shown = shown.after(Hop(wafer, place))
          order.push(Hop(wafer, place))
          expect shown.place(wafer) == place
        }

        expect shown.place(wafer) == :unload_port
      }
      :guess(hop, stays) => {
        // The page says "No road is clear."
        for inside in shown.wafers_inside() {
          var alone = copy shown
          while alone.first_move(inside) is some(next) { alone = alone.after(next) }
          expect alone.is_inside(inside)
        }

        before = copy shown
        order_sizes.push(order.size)
        for made in List.filled(stays, Hop(hop.wafer, shown.place(hop.wafer))) + [hop] {
          shown = shown.after(made)
          order.push(made)
        }

        guesses.push((hop, before, copy shown))
      }
      :dead_end(:circle(circle)) => expect circle.layout == shown
      :dead_end(:boxed_in(wafers)) => for wafer in wafers {
        var alone = copy shown
        here = Hop(wafer, shown.place(wafer))
        loop {
          for to in alone.next_places(wafer) {
            expect alone.occupant(to) is some(holder) and wafers.has(holder)
          }

          if not alone.can_move(here) { break }
          alone = alone.after(here)
        }
      }
      :dead_end(:tried_before(wafers)) => {
        expect given_up.any(earlier => wafers.all(wafer => stood_there(earlier, shown, wafer)))
        expect are_trapped(tool, shown, wafers)
      }
      :skip_rest(wafers) => expect are_trapped(tool, shown, wafers)
      :take_back(wafer) => {
        expect step.depth == guesses.size
        (guessed, before, after) = guesses.pop() else panic("nothing was guessed")
        expect guessed.wafer == wafer
        given_up.push(after)
        order.truncate(order_sizes.pop() else panic("nothing was guessed"))
        shown = before
      }
      :found => expect shown.is_empty() and trial.order == some(order)
      :exhausted => {
        expect guesses.is_empty() and trial.order is none
        shown = real.after(moved)
      }
    }

    expect step.layout == shown
    if step.event is not :take_back(_) { expect step.depth == guesses.size }
  }
}

test "each step of a trial follows from the one before, and they add up to its order" (seed: u32) {
  var rng = random.new(seed)
  for _ in 0..10 {
    var routes: List<Text> = ["A", "B", "C", "D"]
    for edit route in routes {
      for _ in 0..=rng.below(4) { route.push('A' + u8(rng.below(max_chambers))) }
    }

    check_story(tool_of(routes), layout_of(routes, [0, 1, 2]), hop_to(3, 'D'))
  }
}

test "with choices, a trial's steps follow on, and its answer is the model's" (seed: u32) {
  var rng = random.new(seed)
  for _ in 0..5 {
    var routes: List<Text> = ["A", "B", "C", "D"]
    for edit route in routes {
      for _ in 0..=rng.below(3) { route.add(random_step(edit rng, 5)) }
    }

    tool = tool_of(routes)
    (layout, hop) = (layout_of(routes, [0, 1, 2]), hop_to(3, 'D'))
    check_story(tool, layout, hop)
    var seen = Set<List<Traveler>>()
    expect (look_ahead(layout, hop).order is not none)
      == can_clear(travelers_in(tool, layout.after(hop)), edit seen)
  }
}

// The model is slow with banks, so each recipe keeps just its last four steps.
test "in banks, with wafers alike, a trial's steps follow on and match the model" (seed: u32) {
  set_time_limit(120s)
  var rng = random.new(seed), tool = random_banks(edit rng)
  for edit recipe in tool.recipes { recipe.steps = recipe.steps[4..] }
  var layout = Layout(tool)
  for _ in 0..30 {
    var safe = List<Hop>()
    for hop in possible_hops(layout) {
      check_story(tool, layout, hop)
      var seen = Set<List<Traveler>>()
      is_allowed = look_ahead(layout, hop).order is not none
      expect is_allowed == can_clear(travelers_in(tool, layout.after(hop)), edit seen)
      if is_allowed { safe.push(hop) }
    }

    layout = layout.after(safe.last() else break)
  }
}
