import test_tabs { BrowserTab, css, open_tab, wait }
import ./page_reading {
  Figures, chamber_captions, chamber_times, figures, listed_moves, move_summary, port_captions,
  readout, tool_title,
}
import ./page_steps { click_all, open_from_menu, open_on }
import ./rules/large_samples { alternating_banks, irregular_tangle, tangled, two_banks, wanderers }

with test_tabs

test "the run can be stepped both ways, and scrubbed" {
  set_time_limit(120s)
  tab = open_tab("/")
  tab.type("Moves made", "0")
  tab.click("Step")
  wait(3s)
  expect readout(tab) == "1 of 33 moves made · 5 s"
  tab.type("Moves made", "4")
  tab.click("Back")
  expect readout(tab) == "3 of 33 moves made · 30 s"
  tab.click("Rewind to the start")
  expect tab.is_disabled("Back")
}

test "the page opens at the first refusal, with a verdict on each move" {
  tab = open_tab("/")
  expect tab.is_visible("Choosing move 5")
  expect tab.texts(css(".candidate .wafer-chip")) == ["W2", "W1", "W4", "W3"]
  expect tab.texts(css(".candidate h3"))
    == ["Anneal → Cool", "Etch → Deposit", "Load port → Anneal", "Clean → Etch"]
  expect tab.texts(css(".candidate .badge"))
    == ["Refused", "Next move", "Chamber full", "Chamber full"]
  expect tab.texts(css(".candidate small")) == ["at 35 s", "at 70 s"]
  expect tab.texts(css(".route [aria-current=step]")) == ["Anneal", "Etch", "Clean"]
  expect tab.texts(css(".reason")) == [
    "There’s room, but then no order finishes every wafer.",
    "Finishing order: W1, W3, W2.",
    "Anneal is holding W2.",
    "Etch is holding W1.",
  ]
}

test "Next refusal goes from one to another until there are no more" {
  tab = open_tab("/")
  tab.click("Rewind to the start")
  tab.click("Next refusal")
  expect tab.is_visible("Choosing move 5")
  while not tab.is_disabled("Next refusal") {
    tab.click("Next refusal")
    expect tab.texts(css(".candidate .badge")).has("Refused")
  }
}

test "the picture says what each chamber is doing, and has an arrow for each verdict" {
  set_time_limit(120s)
  tab = open_tab("/")
  expect port_captions(tab) == ["3 to go", "0 finished"]
  expect chamber_captions(tab) == ["20 s left", "35 s left", "empty", "blocked 0 s", "empty"]
  expect tab.count(css(".arrow")) == 2
  tab.click("Step")
  wait(4s)
  expect port_captions(tab) == ["3 to go", "0 finished"]
  expect chamber_captions(tab) == ["blocked 20 s", "empty", "20 s left", "blocked 40 s", "empty"]
}

test "playing runs to the end of the lot" {
  set_time_limit(120s)
  tab = open_tab("/")
  tab.set_frame_rate(10)
  tab.click("6×")
  tab.click("Play")
  wait(30s)
  expect tab.is_visible("The lot is finished")
    and tab.is_disabled("Play")
    and tab.is_disabled("Step")
  expect port_captions(tab) == ["0 to go", "6 finished"]
}

test "a pause holds the clock partway through a move, and Back returns to its start" {
  set_time_limit(120s)
  tab = open_tab("/")
  tab.click("Play")
  wait(600ms)
  tab.click("Pause")
  paused = readout(tab)
  wait(10s)
  expect readout(tab) == paused and paused != "4 of 33 moves made · 35 s"
  tab.click("Back")
  expect readout(tab) == "4 of 33 moves made · 35 s"
}

test "three quick presses of Step make three moves" {
  set_time_limit(120s)
  tab = open_tab("/")
  for _ in 0..3 { tab.click("Step") }
  wait(10s)
  expect tab.is_visible("Choosing move 8")
}

test "scrubbing to the end during a transfer stops the arm" {
  set_time_limit(120s)
  tab = open_tab("/")
  tab.click("Play")
  wait(2s)
  tab.type("Moves made", "33")
  wait(2s)
  expect tab.is_visible("The lot is finished")
}

test "the arrow keys move through an open trial, and otherwise through the run" {
  set_time_limit(120s)
  tab = open_tab("/")
  for key in ["t", "right", "right", "left", "p"] { tab.press(key) }
  expect readout(tab) == "Only imagined · step 2 of 10"
  for key in ["escape", "left"] { tab.press(key) }
  expect tab.is_visible("Choosing move 4") and tab.is_visible("Play")
  tab.press("n")
  expect tab.is_visible("Choosing move 5")
}

test "P plays and pauses" {
  set_time_limit(120s)
  tab = open_tab("/")
  tab.press("p")
  expect tab.is_visible("Pause")
  tab.press("p")
  expect tab.is_visible("Play")
}

test "T passes over a move whose chamber is full" {
  tab = open_from_menu("Return visit")
  tab.click("Back")

  // W2 could start sooner, but Etch is holding W1.
  tab.press("t")
  expect tab.is_visible("Trial of W1: Etch → Rinse")
}

test "T passes over a wafer's full chamber, to its next choice" {
  tab = open_from_menu("Twin etch")
  tab.click("Go to move 2")
  tab.press("t")
  expect tab.is_visible("Trial of W2: Load port → Etch B")
}

test "an arrow key on the slider moves one turn, and not two" {
  tab = open_tab("/")
  tab.press_in("Moves made", "left")
  expect tab.is_visible("Choosing move 4")
}

test "keys do nothing to the run while the help is open" {
  tab = open_tab("/")
  tab.click("How it works")
  expect tab.is_visible("A step may have a choice")
  tab.press("n")
  tab.click("Close")
  expect tab.is_visible("Choosing move 5")
}

test "the largest and most tangled tool finishes its lot" {
  set_time_limit(120s)
  tab = open_on(tangled())
  expect figures(tab).finished == "25 of 25" and figures(tab).arm_busy == "450 s"
  expect listed_moves(tab).size == 225
}

test "a full lot with no choices is planned, and a trial of 176 steps is followed to its end" {
  set_time_limit(120s)
  tab = open_on(irregular_tangle())
  expect figures(tab).finished == "25 of 25"
  tab.type("Moves made", "76")
  tab.click("See W7’s trial")
  tab.press_in("Trial step", "end")
  expect readout(tab) == "Only imagined · step 176 of 176"
  expect tab.texts(css(".trial-step [aria-current=step]")) == tab.texts(css(".caption"))
}

test "a full lot goes through two banks of three chambers" {
  set_time_limit(120s)
  tool = alternating_banks()
  tab = open_on(tool)
  expect figures(tab)
    == Figures { run_time: "3,485 s", finished: "25 of 25", arm_busy: "1,125 s", refusals: "52" }
  expect listed_moves(tab).size == 225
  working = chamber_times(tab).working
  expect working[0] == "3,060 s" and working[5] == "1,800 s"
  tab.click("Edit the tool")
  expect tab.is_disabled("Add a chamber to step 1 of {tool.recipes[0].name}")
}

fn last_step_of(tab: BrowserTab, trial: Str) -> Text {
  tab.click(trial)
  tab.press_in("Trial step", "end")
  tab.texts(css(".caption"))[0]
}

const two_banks_figures = Figures {
  run_time: "1,125 s",
  finished: "25 of 25",
  arm_busy: "1,125 s",
  refusals: "124",
}

test "Two banks is saved and reloaded, and its first refusal's trial is followed to the end" {
  set_time_limit(120s)
  tab = open_from_menu("Two banks", saved: [two_banks()])
  click_all(tab, ["Edit the tool", "Save and plan"])
  expect figures(tab) == two_banks_figures and listed_moves(tab).size == 225
  expect tab.is_visible("Choosing move 6") and tab.is_visible("Force W6 to F")
  expect last_step_of(tab, "See W6’s trial for F")
    == "No order finishes every wafer, so the move is refused."
  tab.reload()
  expect tool_title(tab) == "Two banks" and figures(tab) == two_banks_figures
  expect tab.count(css(".toast")) == 0
}

test "in Two banks, a move by hand is kept and undone, and forcing ends in deadlock" {
  set_time_limit(120s)
  tab = open_from_menu("Two banks", saved: [two_banks()])
  click_all(tab, ["Rewind to the start", "Move W1 to B instead"])
  expect figures(tab) == two_banks_figures
  click_all(tab, ["Edit the tool", "Save and plan"])
  expect tab.is_visible("Moves kept: 1 of 1.")
  tab.click("Restore the robot’s plan")
  expect move_summary(tab, 1) == "W1 from Load port to A at 0 s"

  tab.type("Moves made", "5")
  tab.click("Force W6 to F")
  tab.type("Moves made", "6")
  tab.click("Keep forcing")
  tab.type("Moves made", "42")
  expect tab.is_visible("Deadlock") and listed_moves(tab).size == 42
  expect tab.texts(css(".circle .wafer-chip")) == ["W1", "W2", "W3", "W4", "W5", "W6"]
  expect tab.is_visible("Stopped at") and figures(tab).run_time == "330 s"
}

test "a tool whose wafers wander far before they're stuck is planned, and a late order is found" {
  set_time_limit(120s)
  tab = open_from_menu("Sample", saved: [wanderers()])
  expect figures(tab)
    == Figures { run_time: "42,812 s", finished: "25 of 25", arm_busy: "450 s", refusals: "129" }
  expect listed_moves(tab).size == 225
  tab.type("Moves made", "40")
  expect last_step_of(tab, "See W9’s trial for E")
    == "No wafer is left inside, so the move is allowed."
}

test "on a phone the page fits, and the timeline scrolls to the present" {
  tab = open_tab("/")
  tab.resize(390, 800)
  expect not tab.overflows_horizontally(css("html"))
  tab.type("Moves made", "28")
  expect 0.0 < tab.bounding_box(css(".future")).x < 390.0
}

test "no clicking about makes the page panic" {
  set_time_limit(120s)
  tab = open_tab("/")
  tab.set_frame_rate(10)
  tab.click(each("Play", "Force W2", "See W2’s trial", "Edit the tool"))
  tab.run_random_steps(40)
}

test "no clicking about in a tool with choices makes the page panic" {
  set_time_limit(120s)
  tab = open_from_menu("Twin etch")
  tab.click(each("Force W3 to Etch A", "Edit the tool"))
  tab.run_random_steps(40)
}
