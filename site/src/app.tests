import test_tabs { css, open_tab }

with test_tabs

test "the run can be stepped both ways, and scrubbed" {
  tab = open_tab("/")
  tab.type("Moves made", "0")
  tab.click("Step")
  expect tab.texts(css(".readout")) == ["1 of 33 moves made · 5 s"]
  tab.type("Moves made", "4")
  tab.click("Back")
  expect tab.texts(css(".readout")) == ["3 of 33 moves made · 30 s"]
  tab.click("Rewind to the start")
  expect tab.is_disabled("Back")
}

test "the page opens at the first refusal, with a verdict on each move" {
  tab = open_tab("/")
  expect tab.is_visible("Choosing move 5")
  expect tab.texts(css(".candidate .wafer-chip")) == ["W2", "W4", "W3", "W1"]
  expect tab.texts(css(".candidate h3"))
    == ["Anneal → Cool", "Load port → Anneal", "Clean → Etch", "Etch → Deposit"]
  expect tab.texts(css(".candidate .badge"))
    == ["Refused", "Chamber full", "Chamber full", "Next move"]
  expect tab.texts(css(".candidate small")) == ["at 35 s", "at 70 s"]
  expect tab.texts(css(".route [aria-current=step]")) == ["Anneal", "Clean", "Etch"]
  expect tab.texts(css(".reason")) == [
    "There’s room in Cool, but then no order finishes every wafer.",
    "Anneal is holding W2.",
    "Etch is holding W1.",
    "Finishing order: W1, W3, W2.",
  ]
}

test "Next refusal goes from one to another until there are no more" {
  tab = open_tab("/")
  tab.click("Rewind to the start")
  tab.click("Next refusal")
  expect tab.is_visible("Choosing move 5")
  while not tab.is_disabled("Next refusal") {
    tab.click("Next refusal")
    expect tab.texts(css(".candidate .badge")).has("Refused")
  }
}
