import test_tabs { BrowserTab, becomes_true, css, open_tab, wait }
import ../page_reading {
  chamber_captions, chamber_times, figures, listed_move, listed_moves, move_summary, readout,
  run_time_label,
}
import ../page_steps { click_all, click_and_wait, open_from_menu, open_on }
import ../rules/samples { named_tool, tool_of, with_lot }
import ../rules/tool { Seconds }

with test_tabs

test "a forced move dooms the run, and deadlock is announced once the circle has closed" {
  set_time_limit(120s)
  tab = open_tab("/")
  tab.set_frame_rate(10)
  tab.click("Force W2")
  wait(3s)
  expect tab.is_visible("No way to finish") and not tab.is_visible("Deadlock")
  expect tab.is_disabled("Step") and tab.count(css(".candidate .badge.success")) == 0

  always(
    () => tab.is_visible("Deadlock")
      == (tab.count(css(".circle li")) > 1 and tab.count(css(".arrow.waiting")) > 1),
    () => {
      tab.click("Keep forcing")
      wait(12s)
    },
  )

  expect tab.is_visible("Deadlock")
  expect tab.texts(css(".circle li")) == [
    "W1 is in Deposit and needs Etch, which holds W3.",
    "W3 is in Etch and needs Deposit, which holds W1.",
  ]
  expect tab.texts(css(".in-circle .name")) == ["Etch", "Deposit"]
}

// This is the example in README.md.
test "forcing W2 in Two products stops the run at 120 s, and taking it back restores the plan" {
  set_time_limit(120s)
  tab = open_tab("/")
  tab.set_frame_rate(10)
  planned = figures(tab)
  expect tab.is_visible("Choosing move 5")
  expect planned.run_time == "540 s" and planned.refusals == "9"
  click_all(tab, ["See W2’s trial", "Step", "Close trial"])
  for button in ["Force W2", "Keep forcing"] { click_and_wait(tab, button) }
  expect listed_moves(tab).size == 8 and figures(tab).refusals == "7"
  expect tab.is_visible("The run ends in deadlock: W1 waits for W3, which waits for W1.")
  expect tab.is_visible("Times stop at 120 s. Still holding a wafer: Etch, Deposit, Anneal, Cool.")
  tab.click("Take back move 5")
  expect figures(tab) == planned
}

test "taking back returns to the first forced move, even while the arm is moving" {
  set_time_limit(120s)
  tab = open_tab("/")
  before = tab.screen()
  tab.click("Force W2")
  wait(3s)
  tab.click("Keep forcing")
  wait(3s)
  tab.click("Take back move 5")
  wait(3s)
  expect tab.screen() == before
}

test "rewinding keeps a forced move until another is chosen in its place" {
  set_time_limit(120s)
  tab = open_tab("/")
  tab.click("Force W2")
  wait(3s)
  tab.click("Back")
  expect tab.texts(css(".candidate .badge"))
    == ["Forced", "Allowed", "Chamber full", "Chamber full"]
  tab.click("Move W1 instead")
  wait(4s)
  expect readout(tab) == "5 of 33 moves made · 75 s"
}

test "forcing partway through the robot's move replaces that move" {
  set_time_limit(120s)
  tab = open_tab("/")
  tab.click("Play")
  wait(2s)
  tab.click("Force W2")
  wait(5s)
  expect readout(tab) == "5 of 5 moves made · 40 s"
}

test "the end of the lot shows each wafer's time in the tool" {
  tab = open_tab("/")
  tab.type("Moves made", "33")

  // W1 never waits, and has 135 s of steps and six transfers. W2 has 105 s and five.
  expect tab.texts(css(".journeys li"))[..2]
    == ["W1 In at 0 s, out at 165 s Gate", "W2 In at 5 s, out at 265 s Contact Waited 130 s"]
}

test "a wafer that isn't next to load is offered no move, and doesn't stop a deadlock's clock" {
  set_time_limit(120s)
  tab = open_on(tool_of(["AB", "BA", "A", "C"]))
  tab.click("Force W2")
  wait(3s)
  expect tab.is_visible("Deadlock")
  expect tab.texts(css(".candidate .wafer-chip")) == ["W3", "W1", "W2"]
  expect tab.count(css(".candidate button")) == 0
  expect readout(tab) == "2 of 2 moves made · 14 s"
  expect chamber_captions(tab)[..3] == ["blocked for good", "blocked for good", "empty"]
}

test "when a second circle closes, both are listed, drawn and reported" {
  set_time_limit(120s)
  tab = open_on(tool_of(["AB", "BA", "CD", "DC"]))
  for name in ["W2", "W3", "W4"] {
    tab.click("Force {name}")
    wait(3s)
  }

  expect tab.texts(css(".circle li")) == [
    "W1 is in A and needs B, which holds W2.",
    "W2 is in B and needs A, which holds W1.",
    "W3 is in C and needs D, which holds W4.",
    "W4 is in D and needs C, which holds W3.",
  ]
  expect tab.count(css(".arrow.waiting")) == 4
  expect tab.texts(css(".in-circle .name")) == ["A", "B", "C", "D"]
  expect tab.texts(css(".ending")) == [
    "The run ends in deadlock: W1 waits for W2, which waits for W1; W3 waits for W4, which waits for W3.",
  ]
}

test "a circle of three is listed in the order that its wafers wait, without one that's behind it" {
  set_time_limit(120s)
  tab = open_on(tool_of(["AC", "BA", "CB", "DA"]))
  for name in ["W3", "W4"] {
    tab.click("Force {name}")
    wait(3s)
  }

  expect tab.texts(css(".circle li")) == [
    "W1 is in A and needs C, which holds W3.",
    "W3 is in C and needs B, which holds W2.",
    "W2 is in B and needs A, which holds W1.",
  ]
  expect tab.texts(css(".in-circle .name")) == ["A", "B", "C"]
  tab.type("Moves made", "2")
  expect not tab.is_visible("Deadlock") and tab.count(css(".arrow.waiting")) == 0
}

fn shows_in_panel(tab: BrowserTab, target: Str) -> Bool {
  (panel, box) = (tab.bounding_box(css("#look-ahead")), tab.bounding_box(target))
  box.y + box.height <= panel.y + panel.height
}

// The speeds are the last controls before the panel.
fn check_keys_reach(tab: BrowserTab, target: Str) {
  expect not shows_in_panel(tab, target)
  tab.focus("6×")
  for key in ["tab", "end"] { tab.press(key) }
  expect becomes_true(5s, () => shows_in_panel(tab, target))
}

test "the keyboard can reach the last wafer's time in a long lot" {
  set_time_limit(120s)
  tab = open_on(with_lot(tool_of(["A"]), "0".repeat(25)))
  tab.type("Moves made", "50")
  check_keys_reach(tab, css(".journeys li:last-child"))
}

test "the keyboard can reach the end of the panel, however the run stands" {
  set_time_limit(120s)
  (routes, moves_made, forced, heading): (List<Text>, Int, List<Text>, Text) = each(
    (["A", "B", "C", "D"], 4, [], "Choosing move 5"),
    (["ABC", "CBA", "D", "E"], 1, ["W2", "W3", "W4"], "No way to finish"),
    (["AB", "BA", "D", "E"], 1, ["W2", "W3", "W4"], "Deadlock"),
    (["A", "B", "C", "D"], 24, [], "The lot is finished"),
  )

  tab = open_on(with_lot(tool_of(routes), "0123".repeat(3)))
  tab.resize(1280, 500)
  tab.type("Moves made", "{moves_made}")
  for name in forced {
    tab.click("Force {name}")
    wait(3s)
  }

  expect tab.is_visible(heading)
  check_keys_reach(tab, css("#look-ahead > ul > li:last-child"))
}

test "a wafer with a choice has one card, which gives each chamber's verdict" {
  set_time_limit(120s)
  tab = open_from_menu("Twin etch")
  expect tab.is_visible("Choosing move 4")
  expect figures(tab).run_time == "155 s" and figures(tab).refusals == "1"
  expect tab.texts(css(".candidate .wafer-chip")) == ["W3", "W1", "W2"]
  expect tab.texts(css(".candidate h3"))
    == ["Load port → Etch A or Etch B", "Rinse → Etch A or Etch B", "Etch B → Rinse"]
  expect tab.texts(css(".choice h4")) == ["Etch A", "Etch B", "Etch A", "Etch B"]
  expect tab.texts(css(".candidate .badge"))
    == ["Refused", "Chamber full", "Next move", "Chamber full", "Chamber full"]
  expect tab.texts(css(".choice .reason"))[1] == "Etch B is holding W2."
  expect tab.texts(css(".candidate button"))
    == ["See W3’s trial for Etch A", "Force W3 to Etch A", "See W1’s trial for Etch A"]
  expect tab.texts(css(".candidate:last-child .route li"))
    == ["Etch A or Etch B", "Rinse", "Etch A or Etch B"]
  expect tab.texts(css(".route [aria-current=location]")) == ["Rinse", "Etch B"]
  expect tab.is_visible("W3 to Etch A refused at move 4")
  tab.click("See W3’s trial for Etch A")
  expect tab.texts(css(".trial-step"))[..2] == [
    "Suppose W3 moves to Etch A.",
    "Dead end: W1 waits for W3 or W2, W2 waits for W1, W3 waits for W1.",
  ]
}

test "a circle with a choice shows every wait, and another chamber can be chosen by hand" {
  set_time_limit(120s)
  tab = open_from_menu("Twin etch")
  click_and_wait(tab, "Force W3 to Etch A")
  expect tab.texts(css(".ending"))
    == ["The run ends in deadlock: W1 waits for W3 or W2, W2 waits for W1, W3 waits for W1."]
  expect tab.texts(css(".circle li")) == [
    "W1 is in Rinse and needs Etch A, which holds W3, or Etch B, which holds W2.",
    "W2 is in Etch B and needs Rinse, which holds W1.",
    "W3 is in Etch A and needs Rinse, which holds W1.",
  ]
  expect tab.count(css(".arrow")) == 4 and tab.count(css(".arrow.waiting")) == 4
  expect chamber_captions(tab) == List.filled(3, Text("blocked for good"))
  expect run_time_label(tab) == "Stopped at" and figures(tab).run_time == "75 s"

  click_all(tab, ["Take back move 4", "Rewind to the start"])
  tab.click("Move W1 to Etch B instead")
  expect move_summary(tab, 2) == "W2 from Load port to Etch A at 5 s"
  expect figures(tab).run_time == "155 s"
  expect chamber_times(tab).working == ["70 s", "50 s", "60 s"]
  expect tab.texts(css("[data-chamber='1'] .working"))[0] == "W1"
}

const twins: List<Text> = ["Etch A", "Etch B", "Rinse"]

test "a wafer that's refused one chamber is taken to the other, and can be forced to the first" {
  set_time_limit(120s)
  tab = open_on(named_tool(twins, ["CA", "[AB]C"], [[30, 20], [20, 10]]))
  expect tab.is_visible("Choosing move 2")
  expect figures(tab).run_time == "65 s" and figures(tab).refusals == "1"
  expect tab.texts(css(".choice .badge")) == ["Refused", "Next move"]
  expect tab.count(css(".arrow.refused")) == 1 and tab.count(css(".arrow.allowed")) == 1
  expect move_summary(tab, 2) == "W2 from Load port to Etch B at 5 s"
  click_and_wait(tab, "Force W2 to Etch A")
  expect tab.is_visible("The run ends in deadlock: W1 waits for W2, which waits for W1.")
  expect chamber_captions(tab)[1] == "empty"
}

test "each of a wafer's refused moves is counted and marked" {
  set_time_limit(120s)
  tab = open_on(tool_of(["CDAB", "[AB]ADC"]))
  expect tab.texts(css(".choice .badge")) == ["Refused", "Refused"]
  expect tab.count(css(".arrow.refused .cross")) == 2
  expect tab.is_visible("W2 to A, W2 to B refused at move 2")

  // Both are refused again once W1 is in D, and then B is while W1 is in A.
  expect figures(tab).refusals == "5"
}

test "two wafers that want each other's chambers aren't deadlocked while one has a way out" {
  set_time_limit(120s)
  tab = open_on(named_tool(twins, ["AC", "B", "C[AB]"], [[20, 20], [60], [20, 20]]))
  expect move_summary(tab, 3) == "W3 from Load port to Rinse at 10 s"
  expect listed_move(tab, 3).order.starts_with("W2, ")
  tab.type("Moves made", "3")
  expect tab.is_visible("Choosing move 4") and tab.count(css(".arrow.waiting")) == 0
  expect move_summary(tab, 4) == "W2 from Etch B to Unload port at 70 s"
  expect move_summary(tab, 5) == "W3 from Rinse to Etch B at 75 s"
  expect figures(tab).run_time == "110 s" and figures(tab).refusals == "0"
}

test "there's no circle while a wafer that it would need can still move within its chamber" {
  set_time_limit(120s)
  times: List<List<Seconds>> = [[20, 20], [20, 20], [20, 20, 20]]
  tab = open_on(named_tool(["Coat", "Bake", "Cool"], ["AB", "B[AC]", "CCA"], times))
  expect tab.is_visible("Choosing move 3")
  click_and_wait(tab, "Force W3")
  expect tab.is_visible("No way to finish") and tab.count(css(".circle, .arrow.waiting")) == 0
  click_and_wait(tab, "Keep forcing")
  expect move_summary(tab, 4) == "W3 from Cool to Cool at 35 s"
  expect figures(tab).run_time == "60 s"
  expect tab.texts(css(".ending"))
    == ["The run ends in deadlock: W1 waits for W2, W2 waits for W1 or W3, W3 waits for W1."]
}

test "wafers that want each other's chambers, but only queue behind a circle, are left out of it" {
  set_time_limit(120s)
  times = List.filled(4, List.filled(2, Seconds(20)))
  tab = open_on(named_tool(["Coat", "Bake", "Cool", "Scan"], ["A[BC]", "BA", "CD", "DC"], times))
  expect figures(tab).run_time == "130 s"
  tab.type("Moves made", "3")
  click_and_wait(tab, "Force W4")
  expect tab.is_visible("The run ends in deadlock: W3 waits for W4, which waits for W3.")
  expect chamber_captions(tab).map(it => it == "blocked for good") == [false, false, true, true]
  expect tab.texts(css(".ending + p"))[0]
    .ends_with("Still holding a wafer: Coat, Bake, Cool, Scan.")
}
