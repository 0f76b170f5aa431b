import json
import test_tabs { BrowserTab, css, open_tab, wait }
import ../rules/tool { Recipe, Step, Tool }

with test_tabs

test "a refused move's trial shows each dead end, and leaves the run as it was" {
  set_time_limit(120s)
  tab = open_tab("/")
  before = tab.screen()
  tab.click("See W2’s trial")
  expect tab.is_visible("Trial of W2: Anneal → Cool")
  expect tab.texts(css(".trial-step")) == [
    "Suppose W2 moves to Cool.",
    "No road is clear. Try W1 in Deposit.",
    "No road is clear. Try W1 in Etch.",
    "Dead end: W1 waits for W2, which waits for W3, which waits for W1.",
    "Put W1 back in Deposit.",
    "No road is clear. Try W3 in Etch.",
    "Dead end: W1 waits for W3, which waits for W1.",
    "Put W3 back in Clean.",
    "Put W1 back in Etch.",
    "No order finishes every wafer, so the move is refused.",
  ]

  for _ in 0..3 { tab.click("Step") }
  expect tab.texts(css(".in-circle .name")) == ["Clean", "Etch", "Cool"]
  tab.click("Put W1 back in Deposit.")
  expect tab.texts(css(".activity"))[2..]
    == ["needs Etch", "empty", "needs Etch", "empty", "needs Clean"]
  tab.click("Close trial")
  expect tab.screen() == before
}

test "an allowed move's trial empties the tool" {
  set_time_limit(120s)
  tab = open_tab("/")
  tab.click("See W1’s trial")
  expect tab.is_disabled("Back")
  tab.click("Step")
  expect tab.texts(css(".caption")) == ["W1 has a clear road: Etch → Cool → Unload port."]
  expect tab.count(css(".arrow.allowed")) == 3
  tab.type("Trial step", "4")
  expect tab.texts(css(".activity"))[..2] == ["3 to go", "3 finished"] and tab.is_disabled("Step")
}

test "opening a trial stops the arm" {
  set_time_limit(120s)
  tab = open_tab("/")
  tab.set_frame_rate(10)
  tab.click("Play")
  wait(2s)
  tab.click("See W2’s trial")
  wait(10s)
  tab.click("Close trial")
  expect tab.texts(css(".readout")) == ["4 of 33 moves made · 35 s"]
}

const explained = "Put W1 back in Coat. That step changed nothing for the others, so no other guess here can do better."

// W1 begins with this many steps in Coat, and W2 goes the other way.
fn open_head_on_trial(coats: Int) -> BrowserTab {
  routes: List<List<Size>> = [List.filled(coats, Size(0)) + [1, 2], [2, 1, 0]]
  tool = Tool {
    name: "Many coats",
    chambers: ["Coat", "Bake", "Cool"],
    recipes: routes.map(route => Recipe {
      name: "From {route[0]}",
      steps: route.map(chamber => Step { chamber, seconds: 20 }),
    }),
    lot: [0, 1],
    transfer_seconds: 5,
  }

  tab = open_tab("/")
  tab.store(:local, "wafer-tools", "\{\"last_opened\": {json.encode(tool)}}")
  tab.reload()
  expect tab.is_visible("Choosing move 2")
  tab.click("See W2’s trial")
  tab
}

test "a trial says why it tries nothing else after a step within one chamber" {
  set_time_limit(120s)
  steps = open_head_on_trial(2).texts(css(".trial-step"))
  expect steps.size == 10 and steps[4] == "Put W1 back in Coat."
  expect steps[8..] == [explained, "No order finishes every wafer, so the move is refused."]
}

test "on a phone, all of that reason shows under the picture and in the list, however deep it is" {
  set_time_limit(120s)
  (coats, at) = each((2, 8), (6, 12))
  tab = open_head_on_trial(coats)
  tab.resize(375, 800)
  tab.type("Trial step", "{at}")
  wait(1s)
  for (part, frame) in [
    (".caption", "#tool"),
    (".trial-step [aria-current=step]", "#trial-steps"),
  ] {
    expect tab.texts(css(part)) == [explained] and not tab.overflows_horizontally(css(frame))
    (inner, outer) = (tab.bounding_box(css(part)), tab.bounding_box(css(frame)))
    expect outer.y <= inner.y and inner.y + inner.height <= outer.y + outer.height

    // It takes three lines, each of which is more than 16 pixels high.
    expect inner.height > 48.0
  }
}
