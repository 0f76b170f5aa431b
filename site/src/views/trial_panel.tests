import test_tabs { css, open_tab, wait }

with test_tabs

test "a refused move's trial shows each dead end, and leaves the run as it was" {
  set_time_limit(120s)
  tab = open_tab("/")
  before = tab.screen()
  tab.click("See W2’s trial")
  expect tab.is_visible("Trial of W2: Anneal → Cool")
  expect tab.texts(css(".trial-step")) == [
    "Suppose W2 moves to Cool.",
    "No road is clear. Try W1 in Deposit.",
    "No road is clear. Try W1 in Etch.",
    "Dead end: W1 waits for W2, which waits for W3, which waits for W1.",
    "Put W1 back in Deposit.",
    "No road is clear. Try W3 in Etch.",
    "Dead end: W1 waits for W3, which waits for W1.",
    "Put W3 back in Clean.",
    "Put W1 back in Etch.",
    "No order finishes every wafer, so the move is refused.",
  ]

  for _ in 0..3 { tab.click("Step") }
  expect tab.texts(css(".in-circle .name")) == ["Clean", "Etch", "Cool"]
  tab.click("Put W1 back in Deposit.")
  expect tab.texts(css(".activity"))[2..]
    == ["needs Etch", "empty", "needs Etch", "empty", "needs Clean"]
  tab.click("Close trial")
  expect tab.screen() == before
}

test "an allowed move's trial empties the tool" {
  set_time_limit(120s)
  tab = open_tab("/")
  tab.click("See W1’s trial")
  expect tab.is_disabled("Back")
  tab.click("Step")
  expect tab.texts(css(".caption")) == ["W1 has a clear road: Etch → Cool → Unload port."]
  expect tab.count(css(".arrow.allowed")) == 3
  tab.type("Trial step", "4")
  expect tab.texts(css(".activity"))[..2] == ["3 to go", "3 finished"] and tab.is_disabled("Step")
}

test "opening a trial stops the arm" {
  set_time_limit(120s)
  tab = open_tab("/")
  tab.set_frame_rate(10)
  tab.click("Play")
  wait(2s)
  tab.click("See W2’s trial")
  wait(10s)
  tab.click("Close trial")
  expect tab.texts(css(".readout")) == ["4 of 33 moves made · 35 s"]
}
