import test_tabs { css, open_tab, wait }

with test_tabs

test "each stay is drawn in its chamber's lane, at its times" {
  set_time_limit(120s)
  tab = open_tab("/")
  tab.set_frame_rate(10)
  tab.click("Force W2")
  wait(3s)

  // The run now ends at 75 s, when Cool is done with W2. Clean and Etch are blocked by then.
  expect tab.texts(css("[data-chamber='0'] .working")) == ["W1", "W3"]
  expect tab.count(css(".lane .hatched")) == 2
  expect tab.attribute(css("[data-chamber='0'] .hatched"), "data-tip")
    == "Blocked by W3 from 55 s to 75 s or more"
  lanes = tab.bounding_box(css(".lanes"))
  for (bar, from, to) in [
    ("[data-chamber='0'] .hatched", 55.0, 75.0),
    ("[data-chamber='3'] .working", 10.0, 35.0),
    (".transfer.forced", 35.0, 40.0),
    (".future", 40.0, 75.0),
  ] {
    box = tab.bounding_box(css(bar))
    expect ((box.x - lanes.x) / lanes.width * 75.0).round() == from
    expect (box.width / lanes.width * 75.0).round() == to - from
  }
}

test "a click goes to that moment, or to the refusal that's marked there" {
  tab = open_tab("/")
  tab.click(css("[data-tip='Working on W1 from 30 s to 70 s']"))
  expect tab.is_visible("Choosing move 5")
  tab.click(css("[data-tip='Working on W1 from 5 s to 25 s']"))
  expect tab.is_visible("Choosing move 3")
  tab.click("W2 refused at move 5")
  expect tab.is_visible("Choosing move 5")
}
