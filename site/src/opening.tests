// test/unfinished_opening.py really stops the page. These begin with the mark that it then leaves.
import test_tabs { BrowserTab, css, open_blank_tab, open_tab }
import ./page_reading { tool_title }
import ./page_steps { open_stored, pick_tool, shelf_key, shelf_text, visit_stored }
import ./rules/samples { tool_of }

with test_tabs

const notice = "“Sample” didn’t finish opening last time."
const damaged_tool = "7"

// Sample is saved, and was open last. `others` are the saved tools that come before it.
fn shelf_with_sample(others: [Text] = []) -> Text {
  sample = json.encode(tool_of(["AB"]))
  shelf_text(others + [sample], last_opened: sample)
}

fn open_after_stop(shelf: Str) -> BrowserTab {
  tab = open_blank_tab()
  tab.store(:local, mark_key, `"Sample"`)
  visit_stored(tab, shelf)
  tab
}

test "a tool that didn't finish opening is reported once, and can be opened again" {
  set_time_limit(120s)
  tab = open_after_stop(shelf_with_sample())
  expect tool_title(tab) == "Two products" and tab.is_visible(notice)
  tab.reload()
  expect tool_title(tab) == "Two products" and tab.count(css(".toast")) == 0
  pick_tool(tab, "Sample")
  tab.reload()
  expect tool_title(tab) == "Sample" and tab.count(css(".toast")) == 0
}

test "an unfinished opening and a damaged tool are both reported at one visit" {
  tab = open_after_stop(shelf_with_sample(others: [damaged_tool]))
  expect tab.is_visible(notice) and tab.is_visible("1 saved tool couldn’t be read.")
}

test "a plain visit leaves the saved tools' text as it was, and so any notice of damage" {
  set_time_limit(120s)
  tab = open_stored(shelf_with_sample(others: [damaged_tool]))
  before = tab.stored(:local, shelf_key)
  tab.reload()
  expect tool_title(tab) == "Sample" and tab.is_visible("1 saved tool couldn’t be read.")
  expect tab.stored(:local, shelf_key) == before
}

test "a tool opens as usual in a second tab, in a hidden one and with storage full" {
  set_time_limit(120s)
  first = open_stored(shelf_with_sample())
  second = open_tab("/")
  second.hide()
  second.reload()
  second.close()
  first.set_storage_full(true)
  first.reload()
  expect tool_title(first) == "Sample" and first.count(css(".toast")) == 0
}
