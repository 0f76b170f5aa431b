#!/usr/bin/env -S python3 -B
"""Stops the page for good while it's opening a tool, closes the tab, and visits again."""
from chromium import Tab, browser, expect, tool

LEFT, RIGHT = [0, 1, 2], [3, 4, 5]
TWO_BANKS = tool(
    "Two banks", "ABCDEF", {"P": [LEFT] * 7 + [RIGHT], "Q": [RIGHT] * 7 + [LEFT]}, [0, 1] * 12 + [0]
)
BENCH = tool("Bench", "A", {"R": [[0]]}, [0])
NOTICE = "“Two banks” didn’t finish opening last time."

# Only Two banks has a W25, so the page stops as it draws that tool, before any of it is shown.
STOP_AT_TWO_BANKS = """
const check = text => { if (text === 'W25') debugger }
const create = document.createTextNode
document.createTextNode = text => (check(text), create.call(document, text))
for (const [type, name] of [[CharacterData, 'data'], [Node, 'nodeValue'], [Node, 'textContent']]) {
  const { get, set } = Object.getOwnPropertyDescriptor(type.prototype, name)
  Object.defineProperty(type.prototype, name, { get, set(text) { check(text); set.call(this, text) } })
}
undefined
"""


def close_once_stopped(tab):
    tab.browser.wait_for(lambda it: it.get("method") == "Debugger.paused")
    tab.close()


def from_the_menu(tab):
    tab.store({"tools": [TWO_BANKS, BENCH], "last_opened": BENCH})
    tab.visit()
    tab.press("Open a tool")
    tab.call("Debugger.enable")
    tab.run(STOP_AT_TWO_BANKS)
    tab.click("Open Two banks")


def shown(tab):
    tab.visit()
    tab.settle()
    return tab.texts("#tool h2") + tab.texts(".toast")


def check(chromium, begin_opening):
    tab = Tab(chromium)
    begin_opening(tab)
    close_once_stopped(tab)

    tab = Tab(chromium)
    expect(shown(tab), ["Two products", NOTICE])
    expect(shown(tab), ["Two products"])
    tab.press("Open a tool", "Open Bench")
    expect(tab.texts("#tool h2"), ["Bench"])
    tab.press("Open a tool", "Open Two banks")
    expect(shown(tab), ["Two banks"])
    tab.close()


with browser() as chromium:
    check(chromium, from_the_menu)
