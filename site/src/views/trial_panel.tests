import test_tabs { BrowserTab, css, open_tab, wait }
import ../page_reading {
  chamber_captions, chamber_times, figures, listed_moves, port_captions, readout,
}
import ../page_steps { open_from_menu, open_on }
import ../rules/samples { named_tool, six_chambers }
import ../rules/tool { Seconds, max_steps }

with test_tabs

test "a refused move's trial shows each dead end, and leaves the run as it was" {
  set_time_limit(120s)
  tab = open_tab("/")
  before = tab.screen()
  tab.click("See W2’s trial")
  expect tab.is_visible("Trial of W2: Anneal → Cool")
  expect tab.texts(css(".trial-step")) == [
    "Suppose W2 moves to Cool.",
    "No road is clear. Try W1 in Deposit.",
    "No road is clear. Try W1 in Etch.",
    "Dead end: W1 waits for W2, which waits for W3, which waits for W1.",
    "Put W1 back in Deposit.",
    "No road is clear. Try W3 in Etch.",
    "Dead end: W1 waits for W3, which waits for W1.",
    "Put W3 back in Clean.",
    "Put W1 back in Etch.",
    "No order finishes every wafer, so the move is refused.",
  ]

  for _ in 0..3 { tab.click("Step") }
  expect tab.texts(css(".in-circle .name")) == ["Clean", "Etch", "Cool"]
  tab.click("Put W1 back in Deposit.")
  expect chamber_captions(tab) == ["needs Etch", "empty", "needs Etch", "empty", "needs Clean"]
  tab.click("Close trial")
  expect tab.screen() == before
}

test "an allowed move's trial empties the tool" {
  set_time_limit(120s)
  tab = open_tab("/")
  tab.click("See W1’s trial")
  expect tab.is_disabled("Back")
  tab.click("Step")
  expect tab.texts(css(".caption")) == ["W1 has a clear road: Etch → Cool → Unload port."]
  expect tab.count(css(".arrow.allowed")) == 3
  tab.type("Trial step", "4")
  expect port_captions(tab) == ["3 to go", "3 finished"] and tab.is_disabled("Step")
}

test "Passing place runs for 410 s, and the trial of its last move has no wafer to get out" {
  set_time_limit(120s)
  tab = open_from_menu("Passing place")
  expect listed_moves(tab).size == 27
  expect figures(tab).run_time == "410 s" and figures(tab).refusals == "6"
  times = chamber_times(tab)
  expect times.names == ["Degas", "Sputter", "Measure", "Anneal"]
  expect times.working == ["135 s", "195 s", "45 s", "135 s"]
  expect times.blocked == ["5 s", "0 s", "130 s", "15 s"]
  tab.click("Go to move 27")
  expect tab.texts(css(".reason")) == ["No wafer is left inside."]
  tab.click("See W6’s trial")
  expect tab.texts(css(".trial-step"))
    == ["Suppose W6 moves to Unload port.", "No wafer is left inside, so the move is allowed."]
}

test "opening a trial stops the arm" {
  set_time_limit(120s)
  tab = open_tab("/")
  tab.set_frame_rate(10)
  tab.click("Play")
  wait(2s)
  tab.click("See W2’s trial")
  wait(10s)
  tab.click("Close trial")
  expect readout(tab) == "4 of 33 moves made · 35 s"
}

const delayed = "No road is clear, and a step within one chamber makes no room. Try W1 in Bake, after 1 more step in Coat."

const explained =
  "W2 and W3 can’t both finish, wherever the others go, so no other guess here can do better."

// There's a wafer for each route, and the last of them is refused as it enters.
fn see_last_wafers_trial(routes: [Text]) -> BrowserTab {
  times = List.filled(routes.size, List.filled(max_steps, Seconds(20)))
  tab = open_on(named_tool(["Coat", "Bake", "Cool", "Rinse", "Dry"], routes, times))
  expect tab.is_visible("Choosing move {routes.size}")
  tab.click("See W{routes.size}’s trial")
  tab
}

// W1 begins with two steps in Coat, and W2 goes the other way.
fn open_two_coats() -> BrowserTab { see_last_wafers_trial(["AABC", "CBA"]) }

// W1 wanders between Rinse and Dry, while W2 and W3 meet head-on.
fn open_bystander() -> BrowserTab { see_last_wafers_trial(["DEDEDEDA", "ABC", "CBA"]) }

test "a trial says why it tries a step within one chamber only on the way to another" {
  set_time_limit(120s)
  tab = open_two_coats()
  steps = tab.texts(css(".trial-step"))
  expect steps.size == 8 and steps[1] == delayed and steps[3] == "Put W1 back in Coat."
  expect steps[5]
    == "Dead end: however long W1 and W2 stay in their chambers, each way out is held by another of them."
  tab.click("Step")
  expect tab.texts(css("#look-ahead .route [aria-current=location]")) == ["Bake", "Cool"]
}

test "a trial says why it tries nothing else once it has found which wafers are trapped" {
  set_time_limit(120s)
  tab = open_bystander()
  tab.press_in("Trial step", "end")
  expect readout(tab) == "Only imagined · step 26 of 26"
  tab.click("Back")
  expect tab.texts(css(".caption")) == [explained]
}

test "a trial names a trap of three wafers when it skips the other guesses" {
  set_time_limit(120s)
  times = List.filled(4, List.filled(3, Seconds(20)))
  tab = open_on(named_tool(six_chambers, ["EFA", "ABC", "CD", "DBA"], times))
  expect listed_moves(tab).size == 15 and tab.is_visible("Choosing move 4")
  expect figures(tab).run_time == "145 s" and figures(tab).refusals == "3"
  tab.click("See W4’s trial")
  steps = tab.texts(css(".trial-step"))
  expect steps.size == 11 and steps[8] == "Put W1 back in E."
  expect steps[9]
    == "W2, W3 and W4 can’t all finish, wherever the others go, so no other guess here can do better."
}

test "on a phone, all of each reason shows under the picture and in the list, however deep it is" {
  set_time_limit(120s)
  (reason, at, lines) = each((delayed, 1, 3.0), (explained, 14, 2.0))
  tab = if reason == delayed { open_two_coats() } else { open_bystander() }
  tab.resize(375, 800)
  tab.type("Trial step", "{at}")
  wait(1s)
  for (part, frame) in [
    (".caption", "#tool"),
    (".trial-step [aria-current=step]", "#trial-steps"),
  ] {
    expect tab.texts(css(part)) == [reason] and not tab.overflows_horizontally(css(frame))
    (inner, outer) = (tab.bounding_box(css(part)), tab.bounding_box(css(frame)))
    expect outer.y <= inner.y and inner.y + inner.height <= outer.y + outer.height

    // Each of its lines is more than 16 pixels high.
    expect inner.height > 16.0 * lines
  }
}
