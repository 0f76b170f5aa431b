import test_tabs { css, open_tab }

with test_tabs

test "the run can be stepped both ways, and scrubbed" {
  tab = open_tab("/")
  tab.click("Step")
  expect tab.texts(css(".readout")) == ["1 of 33 moves made · 5 s"]
  tab.type("Moves made", "4")
  tab.click("Back")
  expect tab.texts(css(".readout")) == ["3 of 33 moves made · 30 s"]
  tab.click("Rewind to the start")
  expect tab.is_disabled("Back")
}
