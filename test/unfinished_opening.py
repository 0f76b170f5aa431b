#!/usr/bin/env -S python3 -B
"""Stops the page for good while it's opening a tool, closes the tab, and visits again."""
from chromium import Tab, browser, expect, tool

LEFT, RIGHT = [0, 1, 2], [3, 4, 5]
TWO_BANKS = tool(
    "Two banks", "ABCDEF", {"P": [LEFT] * 7 + [RIGHT], "Q": [RIGHT] * 7 + [LEFT]}, [0, 1] * 12 + [0]
)
BENCH = tool("Bench", "A", {"R": [[0]]}, [0])
NOTICE = "“Two banks” didn’t finish opening last time."

# Only Two banks has a W25, so the page stops as it draws that tool, before any of it is shown.
STOP_AT_TWO_BANKS = """
const check = text => { if (text === 'W25') debugger }
const create = document.createTextNode
document.createTextNode = text => (check(text), create.call(document, text))
for (const [type, name] of [[CharacterData, 'data'], [Node, 'nodeValue'], [Node, 'textContent']]) {
  const { get, set } = Object.getOwnPropertyDescriptor(type.prototype, name)
  Object.defineProperty(type.prototype, name, { get, set(text) { check(text); set.call(this, text) } })
}
undefined
"""


def close_once_stopped(tab):
    tab.browser.wait_for(lambda it: it.get("method") == "Debugger.paused")
    tab.close()


def start_on(tab, opened):
    tab.store({"tools": [TWO_BANKS, BENCH], "last_opened": opened})
    tab.visit()


def stop_after(tab, button):
    tab.call("Debugger.enable")
    tab.run(STOP_AT_TWO_BANKS)
    tab.click(button)


def from_the_menu(tab):
    start_on(tab, BENCH)
    tab.press("Open a tool")
    stop_after(tab, "Open Two banks")


def by_a_save(tab):
    shorter = {**TWO_BANKS, "lot": TWO_BANKS["lot"][:24]}
    tab.store({"tools": [shorter, BENCH], "last_opened": shorter})
    tab.visit()
    tab.press("Edit the tool", "Add a wafer for P")
    stop_after(tab, "Save and plan")


def by_undo(tab):
    start_on(tab, TWO_BANKS)
    tab.press("Open a tool", "Delete Two banks")
    stop_after(tab, "Undo")


def at_a_visit(tab):
    start_on(tab, TWO_BANKS)
    visit_and_stop(tab)


def visit_and_stop(tab):
    tab.call("Debugger.enable")
    tab.call("Page.addScriptToEvaluateOnNewDocument", source=STOP_AT_TWO_BANKS)
    tab.go("/")


def with_storage_full(tab):
    start_on(tab, TWO_BANKS)
    tab.run("""
        let filler = ''
        for (let size = 1 << 23; size >= 1; size >>= 1) {
          try { localStorage.filler = filler + 'x'.repeat(size); filler = localStorage.filler } catch {}
        }""")
    visit_and_stop(tab)


def shown(tab):
    tab.visit()
    tab.settle()
    return tab.texts("#tool h2") + [it.removesuffix("×") for it in tab.texts(".toast")]


def check(chromium, begin_opening):
    tab = Tab(chromium)
    begin_opening(tab)
    close_once_stopped(tab)

    tab = Tab(chromium)
    expect(shown(tab), ["Two products", NOTICE])
    expect(shown(tab), ["Two products"])
    tab.press("Open a tool", "Open Bench")
    expect(tab.texts("#tool h2"), ["Bench"])
    tab.press("Open a tool", "Open Two banks")
    expect(shown(tab), ["Two banks"])
    tab.close()


with browser() as chromium:
    for way in [from_the_menu, by_a_save, by_undo, at_a_visit, with_storage_full]:
        print(way.__name__)
        check(chromium, way)
