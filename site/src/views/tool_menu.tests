import test_tabs { open_tab, wait }
import ../page_reading { readout, tool_title }
import ../page_steps { open_stored, pick_tool }

with test_tabs

test "an example opens at its first refusal, even during a move, and is still open after a reload" {
  set_time_limit(120s)
  tab = open_tab("/")
  tab.set_frame_rate(10)
  tab.type("Moves made", "30")
  tab.click("Play")
  wait(1500ms)
  pick_tool(tab, "Return visit")
  wait(3s)
  expect readout(tab) == "2 of 12 moves made · 40 s"
  tab.reload()
  expect readout(tab) == "2 of 12 moves made · 40 s"
}

test "opening a smaller tool closes the trial" {
  set_time_limit(120s)
  tab = open_tab("/")
  tab.click("See W2’s trial")
  pick_tool(tab, "Head-on")
  expect readout(tab) == "1 of 12 moves made · 4 s"
}

test "a saved tool that names a missing chamber isn't loaded" {
  (chamber, title) = each((0, "Saved"), (1, "Two products"))
  saved = `{"last_opened": {"name": "Saved", "chambers": ["A"], "lot": [0], "transfer_seconds": 1,`
    + `"recipes": [{"name": "R", "steps": [{"chamber": ?, "seconds": 1}]}]}}`
  tab = open_stored(saved.replace("?", "{chamber}"))
  expect tool_title(tab) == title
}
