// What the page tests do to the page: open it on a tool, and press its buttons.
import json
import test_tabs { BrowserTab, open_blank_tab, open_tab, wait }
import ./rules/tool { Tool }

// This is written out, so that the tests would notice if the page's key changed.
pub const shelf_key = "wafer-tools"

// The saved tools as they're stored. Each is given as JSON, so that it can be a damaged one.
pub fn shelf_text(tools: [Text], last_opened: Str = "null") -> Text {
  "\{\"tools\":[{tools.join(",")}],\"last_opened\":{last_opened}}"
}

// Puts this text in place of the saved tools, and loads the page afresh.
pub fn visit_stored(tab: BrowserTab, text: Str) {
  tab.store(:local, shelf_key, text)
  tab.visit("/")

  // The arm moves at its usual speed with this few frames, and a wait is much cheaper.
  tab.set_frame_rate(10)
}

pub fn visit_tool(tab: BrowserTab, tool: Tool) {
  visit_stored(tab, shelf_text([], last_opened: json.encode(tool)))
}

// Each of the `open_` functions gives a new tab.
pub fn open_stored(text: Str) -> BrowserTab {
  tab = open_blank_tab()
  visit_stored(tab, text)
  tab
}

pub fn open_on(tool: Tool) -> BrowserTab {
  tab = open_blank_tab()
  visit_tool(tab, tool)
  tab
}

// Opens an example from the menu, or one of `saved`, which another tab has just stored.
pub fn open_from_menu(name: Str, saved: [Tool] = []) -> BrowserTab {
  tab = open_tab("/")
  tab.set_frame_rate(10)
  if not saved.is_empty() {
    tab.store(:local, shelf_key, shelf_text(saved.map(tool => json.encode(tool))))
  }

  pick_tool(tab, name)
  tab
}

pub fn pick_tool(tab: BrowserTab, name: Str) { click_all(tab, ["Open a tool", "Open {name}"]) }

// The menu offers to delete only the tool that's open.
pub fn delete_tool(tab: BrowserTab, name: Str) { click_all(tab, ["Open a tool", "Delete {name}"]) }

pub fn save_as(tab: BrowserTab, name: Str) {
  tab.click("Edit the tool")
  tab.type("Tool name", name)
  tab.click("Save and plan")
}

pub fn click_all(tab: BrowserTab, buttons: [Text]) {
  for button in buttons { tab.click(button) }
}

// For a button that sets the arm moving.
pub fn click_and_wait(tab: BrowserTab, button: Str) {
  tab.click(button)
  wait(10s)
}
