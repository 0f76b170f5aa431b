// test/unfinished_opening.py really stops the page. These begin with the mark that it then leaves.
import test_tabs { BrowserTab, css, open_blank_tab, open_tab }
import ./rules/samples { tool_of }

with test_tabs

const notice = "“Sample” didn’t finish opening last time."

fn visit_with(entries: Str, is_marked: Bool) -> BrowserTab {
  tab = open_blank_tab()
  sample = json.encode(tool_of(["AB"]))
  tab.store(:local, "wafer-tools", "\{\"tools\": [{entries}{sample}], \"last_opened\": {sample}}")
  if is_marked { tab.store(:local, mark_key, `"Sample"`) }
  tab.visit("/")
  tab
}

fn title(tab: BrowserTab) -> Text { tab.texts(css("#tool h2"))[0] }

test "a tool that didn't finish opening is reported once, and can be opened again" {
  set_time_limit(120s)
  tab = visit_with("", true)
  expect title(tab) == "Two products" and tab.is_visible(notice)
  tab.reload()
  expect title(tab) == "Two products" and tab.count(css(".toast")) == 0
  for button in ["Open a tool", "Open Sample"] { tab.click(button) }
  tab.reload()
  expect title(tab) == "Sample" and tab.count(css(".toast")) == 0
}

test "a damaged tool is reported as well" {
  tab = visit_with("7, ", true)
  expect tab.is_visible(notice) and tab.is_visible("1 saved tool couldn’t be read.")
}

test "a plain visit leaves the saved tools' text as it was, and so any notice of damage" {
  set_time_limit(120s)
  tab = visit_with("7, ", false)
  before = tab.stored(:local, "wafer-tools")
  tab.reload()
  expect title(tab) == "Sample" and tab.is_visible("1 saved tool couldn’t be read.")
  expect tab.stored(:local, "wafer-tools") == before
}

test "a tool opens as usual in a second tab, in a hidden one and with storage full" {
  set_time_limit(120s)
  first = visit_with("", false)
  second = open_tab("/")
  second.hide()
  second.reload()
  second.close()
  first.set_storage_full(true)
  first.reload()
  expect title(first) == "Sample" and first.count(css(".toast")) == 0
}
