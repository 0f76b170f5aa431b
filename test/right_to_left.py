#!/usr/bin/env -S python3 -B
"""Reads names off the screen from left to right, by where each letter is drawn."""
import json

from chromium import Tab, browser, expect

# Gives the letters of some text nodes as they stand on the screen, without spaces.
READ = r"""
document.adoptedStyleSheets = [new CSSStyleSheet()]
document.adoptedStyleSheets[0].replaceSync('* { text-wrap-mode: nowrap !important }')
window.textNodes = root => {
  const walker = document.createTreeWalker(root, NodeFilter.SHOW_TEXT), nodes = []
  while (walker.nextNode()) nodes.push(walker.currentNode)
  return nodes
}
window.read = nodes => {
  const letters = []
  for (const node of nodes) {
    for (const found of node.data.matchAll(/[^\s\p{Cf}\p{Cc}]/gu)) {
      const range = new Range()
      range.setStart(node, found.index)
      range.setEnd(node, found.index + found[0].length)
      const box = range.getBoundingClientRect()
      if (box.width > 0) letters.push({ letter: found[0], x: box.x + box.width / 2, box })
    }
  }
  const isSameLine = (a, b) => Math.abs(a.box.y - b.box.y) < Math.min(a.box.height, b.box.height) / 2
  letters.sort((a, b) => isSameLine(a, b) ? a.x - b.x : a.box.y - b.box.y)
  return letters.map(it => it.letter).join('')
}
undefined
"""


def save_renamed(tab, example, names):
    tab.store({})
    tab.visit()
    tab.press("Open a tool", f"Open {example}", "Edit the tool")
    for at, name in enumerate(names):
        tab.type(f"Name of chamber {at + 1}", name)
    tab.press("Save and plan")
    tab.run(READ)


def check_read(tab, selector, english, names):
    """One of the elements reads as the English would, with each name spelled from the right."""
    found = tab.run(f"[...document.querySelectorAll({json.dumps(selector)})].map(it => read(textNodes(it)))")
    for old, new in names.items():
        found = [it.replace(new[::-1], old.replace(" ", "")) for it in found]
    assert english.replace(" ", "") in found, f"{english!r} isn't among {found!r}"


def head_on_in_hebrew(tab):
    names = {"Coat": "ציפוי", "Bake": "אפייה", "Cool": "קירור"}
    save_renamed(tab, "Head-on", names.values())
    expect(tab.texts(".figures dd")[0], "258 s")
    tab.press("Go to move 2")
    check_read(tab, ".candidate h3", "Coat → Bake", names)
    tab.press("See W1’s trial")
    check_read(tab, "#look-ahead h2", "Trial of W1: Coat → Bake", names)
    tab.press("Go to move 1", "See W1’s trial", "Step")
    check_read(tab, ".caption", "W1 has a clear road: Bake → Cool → Unload port.", names)


def twin_etch_in_arabic(tab):
    names = {"Etch A": "حفر", "Etch B": "نقش", "Rinse": "شطف"}
    save_renamed(tab, "Twin etch", names.values())
    tab.press("Go to move 4")
    check_read(tab, ".candidate h3", "Rinse → Etch A or Etch B", names)
    check_read(tab, ".candidate h3", "Etch B → Rinse", names)
    tab.press("Force W3 to حفر")
    holding = "Times stop at 75 s. Still holding a wafer: Etch A, Etch B, Rinse."
    check_read(tab, ".ending + p", holding, names)


with browser() as chromium:
    for case in [head_on_in_hebrew, twin_etch_in_arabic]:
        print(case.__name__)
        case(Tab(chromium))
