#!/usr/bin/env -S python3 -B
"""Reads names off the screen from left to right, by where each letter is drawn."""
import json
import random
import re

from chromium import Tab, browser, expect, tool

# Gives the letters of some text nodes as they stand on the screen, without spaces.
READ = r"""
document.adoptedStyleSheets = [new CSSStyleSheet()]
document.adoptedStyleSheets[0].replaceSync('* { text-wrap-mode: nowrap !important }')
window.textNodes = root => {
  const walker = document.createTreeWalker(root, NodeFilter.SHOW_TEXT), nodes = []
  while (walker.nextNode()) nodes.push(walker.currentNode)
  return nodes
}
window.read = nodes => {
  const letters = []
  for (const node of nodes) {
    for (const found of node.data.matchAll(/[^\s\p{Cf}\p{Cc}]/gu)) {
      const range = new Range()
      range.setStart(node, found.index)
      range.setEnd(node, found.index + found[0].length)
      const box = range.getBoundingClientRect()
      if (box.width > 0) letters.push({ letter: found[0], x: box.x + box.width / 2, box })
    }
  }
  const isSameLine = (a, b) => Math.abs(a.box.y - b.box.y) < Math.min(a.box.height, b.box.height) / 2
  letters.sort((a, b) => isSameLine(a, b) ? a.x - b.x : a.box.y - b.box.y)
  return letters.map(it => it.letter).join('')
}
window.readAlone = (texts, dir) => {
  const lines = texts.map(it => Object.assign(document.createElement('div'), { dir, textContent: it }))
  document.body.append(...lines)
  const letters = lines.map(it => read(textNodes(it)))
  lines.forEach(it => it.remove())
  return letters
}
// Each block of text on the page, and each tip and option as it would be drawn.
window.readAll = () => {
  const blocks = new Map()
  for (const node of textNodes(document.body)) {
    let block = node.parentElement
    while (block.tagName != 'text' && /^(inline|contents)$/.test(getComputedStyle(block).display)) {
      block = block.parentElement
    }
    blocks.set(block, [...blocks.get(block) ?? [], node])
  }
  const hidden = [...document.querySelectorAll('[data-tip], svg title, option')]
  return [...blocks.values()].map(read)
    .concat(readAlone(hidden.map(it => it.dataset.tip ?? it.textContent), 'ltr'))
}
undefined
"""

# Names that begin or end with a digit, a mark or a Latin letter, and some with hidden controls.
AWKWARD = [
    "ציפוי", "حفر", "תא 2", "3 نقش", "תא A", "B شطف", "(קר)", "حار!", "١٢", "۳ ۴", "ދިވެހި", "𞤀𞤣",
    "7", "\u200f5 6", "\u2069אב", "גד\u2067", "\u202eEt", "Co\u202b", "ה\u2029ו",
]
PLAIN = ["Qa", "Qb", "Qc", "Qd", "Qp", "Qq", "Qt"]
CONTROLS = "[\u202a-\u202e\u2066-\u2069]"


def save_renamed(tab, example, names):
    tab.store({})
    tab.visit()
    tab.press("Open a tool", f"Open {example}", "Edit the tool")
    for at, name in enumerate(names):
        tab.type(f"Name of chamber {at + 1}", name)
    tab.press("Save and plan")
    tab.run(READ)


def check_read(tab, selector, english, names):
    """One of the elements reads as the English would, with each name spelled from the right."""
    elements = f"[...document.querySelectorAll({json.dumps(selector)})]"
    found = tab.run(f"{elements}.map(it => read(textNodes(it)))")
    for old, new in names.items():
        found = [it.replace(new[::-1], old.replace(" ", "")) for it in found]
    assert english.replace(" ", "") in found, f"{english!r} isn't among {found!r}"


def head_on_in_hebrew(tab):
    names = {"Coat": "ציפוי", "Bake": "אפייה", "Cool": "קירור"}
    save_renamed(tab, "Head-on", names.values())
    expect(tab.texts(".figures dd")[0], "258 s")
    tab.press("Go to move 2")
    check_read(tab, ".candidate h3", "Coat → Bake", names)
    tab.press("See W1’s trial")
    check_read(tab, "#look-ahead h2", "Trial of W1: Coat → Bake", names)
    tab.press("Go to move 1", "See W1’s trial", "Step")
    check_read(tab, ".caption", "W1 has a clear road: Bake → Cool → Unload port.", names)


def twin_etch_in_arabic(tab):
    names = {"Etch A": "حفر", "Etch B": "نقش", "Rinse": "شطف"}
    save_renamed(tab, "Twin etch", names.values())
    tab.press("Go to move 4")
    check_read(tab, ".candidate h3", "Rinse → Etch A or Etch B", names)
    check_read(tab, ".candidate h3", "Etch B → Rinse", names)
    tab.press("Force W3 to حفر")
    holding = "Times stop at 75 s. Still holding a wafer: Etch A, Etch B, Rinse."
    check_read(tab, ".ending + p", holding, names)


def tour(tab, names):
    """Reads the whole page in a run, a trial, a deadlock, the menu, the editor and a notice."""
    *chambers, first, second, title = names
    recipes = {first: [[0], [0], [1, 3], [2], [0, 1, 3]], second: [[2], [1], [3], [2, 0], [0]]}
    named = tool(title, chambers, recipes, [0, 1, 0, 1])
    tab.store({"tools": [named], "last_opened": named})
    tab.visit()
    tab.run(READ)
    seen = []

    def click_and_read(selector):
        tab.run(f"document.querySelector({json.dumps(selector)}).click()")
        tab.settle()
        seen.append(tab.run("readAll()"))

    click_and_read(".candidate:not(.refused) button")
    for step in range(1, 4):
        tab.type("Trial step", str(step))
        seen.append(tab.run("readAll()"))
    click_and_read("#look-ahead header button")
    tab.run("document.querySelector('.candidate button.danger').click()")
    tab.type("Moves made", "99")
    if "Keep forcing" in tab.texts(".situation button"):
        tab.press("Keep forcing")
        tab.type("Moves made", "99")
    expect(tab.texts(".situation h2"), ["Deadlock"])
    seen.append(tab.run("readAll()"))

    tab.press("Edit the tool")
    tab.run("document.querySelector('input.seconds').ariaLabel = 'First step'")
    tab.type("First step", "0")
    click_and_read(".editor button.primary")
    tab.type("Name of chamber 2", names[0])
    seen.append(tab.run("readAll()"))
    tab.press("Cancel", "Discard")
    click_and_read("[aria-haspopup=menu]")
    click_and_read("[role=menuitem]")
    return [line for screen in seen for line in screen if line]


def any_names_stand_as_english_ones_do(tab):
    plain = tour(tab, PLAIN)
    pool = random.Random(1).sample(AWKWARD, len(AWKWARD))

    # Each name is a chamber's once, since those are the ones that stand in rows.
    for first in range(0, len(pool), 4):
        names = (pool * 2)[first : first + len(PLAIN)]
        found = tour(tab, names)
        bare = [re.sub(CONTROLS, "", name).replace("\u2029", " ") for name in names]
        alone = dict(zip(PLAIN, tab.run(f"readAlone({json.dumps(bare)}, 'auto')")))
        wanted = [re.sub("Q[a-z]", lambda it: alone[it[0]], line) for line in plain]
        expect(len(found), len(wanted))
        wrong = [pair for pair in zip(found, wanted) if pair[0] != pair[1]]
        assert not wrong, f"{len(wrong)} lines differ with {names!r}, such as {wrong[:3]!r}"


with browser() as chromium:
    for case in [head_on_in_hebrew, twin_etch_in_arabic, any_names_stand_as_english_ones_do]:
        print(case.__name__)
        case(Tab(chromium))
