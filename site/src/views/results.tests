import test_tabs { css, open_tab, wait }

with test_tabs

test "each chamber's working time is the sum of the lot's steps there" {
  tab = open_tab("/")

  // There are three wafers of each recipe, so Etch works for 3 × (40 + 40) + 3 × 30 seconds.
  expect tab.texts(css(".chamber-times tbody td:nth-child(2)"))
    == ["105 s", "330 s", "60 s", "75 s", "150 s"]
  expect tab.texts(css(".figures dd"))[1..3] == ["6 of 6", "165 s"]
}

test "the figures follow a forced move, and so does the download" {
  set_time_limit(120s)
  tab = open_tab("/")
  tab.set_frame_rate(10)
  tab.click("Force W2")
  wait(3s)
  expect tab.texts(css(".figures dd")) == ["75 s", "0 of 6", "25 s", "3"]
  expect tab.texts(css(".chamber-times tbody td"))[..4] == ["Clean", "40 s", "20 s", "15 s"]
  expect tab.texts(css("[data-move='4'] td"))
    == ["4", "30 s", "W3", "Load port", "Clean", "20 s", "20 s", "W1, W3, W2"]
  tab.click("Download CSV")
  expect tab.downloads()[0].text().contains("5,35,W2,Anneal,Cool,35,0,None: forced")
  tab.click("Restore the robot’s plan")
  expect tab.is_visible("Every wafer finishes.") and tab.is_visible("Choosing move 5")
}

test "a row of the move list rewinds to that move" {
  tab = open_tab("/")
  tab.click("Go to move 2")
  expect tab.is_visible("Choosing move 2")
}

test "a move that's chosen by hand is compared with the robot's own time" {
  tab = open_tab("/")
  tab.click("Go to move 4")
  tab.click("Move W2 instead")
  expect tab.texts(css(".figures dd"))[0] == "525 s"
  expect tab.is_visible("Left alone, the robot takes 540 s.")
  expect tab.has_text(css("[data-move='4']"), "(by hand)")
}

test "a chamber's bar is in proportion to its times" {
  tab = open_tab("/")
  widths = [".share", ".worked", ".hatched"].map(part => {
    tab.bounding_box(css(".chamber-times tbody tr:first-child {part}")).width
  })

  // Clean works for 105 s of the 540, and is blocked for 145.
  expect widths.map(width => (100.0 * width / widths[0]).round()) == [100.0, 19.0, 27.0]
}

test "restoring the robot's plan undoes every move by hand, and not just the last" {
  set_time_limit(120s)
  tab = open_tab("/")
  before = tab.texts(css(".move-list tbody tr"))
  tab.click("Go to move 2")
  tab.click("Move W1 instead")
  tab.click("Go to move 3")
  tab.click("Move W1 instead")
  expect tab.texts(css(".move-list tbody tr")).count(row => row.contains("(by hand)")) == 2
  tab.click("Restore the robot’s plan")
  expect tab.texts(css(".move-list tbody tr")) == before and tab.is_visible("Choosing move 2")
}

test "the download is marked as UTF-8, so that a spreadsheet shows a chamber's name as typed" {
  set_time_limit(120s)
  tab = open_tab("/")
  tab.click("Edit the tool")
  tab.type("Name of chamber 1", "Kühlen 25°C")
  tab.click("Save and plan")
  tab.click("Download CSV")
  file = tab.downloads()[0].body
  expect file.starts_with("\u{feff}Move,") and file.contains("Load port,Kühlen 25°C,")
}
