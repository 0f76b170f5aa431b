import random
import test_tabs { BoundingBox, BrowserTab, css, open_tab, wait }
import ../page_reading { chamber_captions, pictured_chambers }
import ../page_steps { visit_tool }
import ../picture/geometry { Point }
import ../rules/tool { Recipe, Step, Tool, max_chambers }

with test_tabs

// The name of the station that an element is drawn nearest to.
fn nearest_station(tab: BrowserTab, target: Str) -> Text {
  center = center_of(tab, target)
  names = tab.texts(css(".station .name"))
  distances = List.filled_by(names.size, at => {
    center.distance_to(center_of(tab, css(".station:nth-of-type({at + 1}) .housing")))
  })

  names[distances.find_where(one => distances.all(other => one <= other)) else panic("no stations")]
}

fn center_of(tab: BrowserTab, target: Str) -> Point {
  box = tab.bounding_box(target)
  Point { x: box.x + box.width / 2.0, y: box.y + box.height / 2.0 }
}

test "each wafer is drawn where it is, and each arrow points where it's wanted" {
  set_time_limit(120s)
  tab = open_tab("/")
  tab.set_frame_rate(10)
  expect ["W1", "W2", "W3", "W4"].map(name => nearest_station(tab, css(".wafer", text: name)))
    == ["Etch", "Anneal", "Clean", "Load port"]
  expect nearest_station(tab, css(".arrow.refused .head")) == "Cool"
  expect nearest_station(tab, css(".arrow.allowed .head")) == "Deposit"
  tab.click("Step")
  wait(4s)
  expect nearest_station(tab, css(".wafer", text: "W1")) == "Deposit"
}

// Each wafer goes round the chambers twice.
fn visit_chambers(tab: BrowserTab, chambers: List<Text>) {
  steps = List.filled_by(min(2 * chambers.size, 8), at => Step {
    chamber: at % chambers.size,
    seconds: 3600,
  })

  recipes: List<Recipe> = [Recipe { name: "Round", steps }]
  tool = Tool {
    name: "Named",
    chambers,
    recipes,
    lot: List.filled(7, Size(0)),
    transfer_seconds: 1,
  }

  visit_tool(tab, tool)
}

fn touches(one: BoundingBox, other: BoundingBox) -> Bool {
  one.x <= other.x + other.width
    and other.x <= one.x + one.width
    and one.y <= other.y + other.height
    and other.y <= one.y + one.height
}

fn is_inside(inner: BoundingBox, outer: BoundingBox) -> Bool {
  outer.x <= inner.x
    and inner.x + inner.width <= outer.x + outer.width
    and outer.y <= inner.y
    and inner.y + inner.height <= outer.y + outer.height
}

// Each station has a name, and then a line on what it's doing, which can have another's name in it.
fn check_captions(tab: BrowserTab) {
  picture = tab.bounding_box(css(".stage"))
  captions = tab.bounding_boxes(css(".station text"))
  housings = tab.bounding_boxes(css(".housing"))
  for at, caption in captions {
    expect is_inside(caption, picture)
    expect not captions[..at - at % 2].any(other => touches(caption, other))
    expect not housings.any(housing => touches(caption, housing))
  }
}

test "long names are whole and apart, on a phone and on a desktop" {
  set_time_limit(120s)
  first = each("ANNEAL WARM2", "WWWWWWWWWWWW")
  names: List<Text> = [
    first,
    "CHAMBER PM-A",
    "DEGAS MODULE",
    "COOLDOWN 250",
    "CVD CHAMBER2",
    "WARM CHAMBER",
  ]
  tab = open_tab("/")
  visit_chambers(tab, names)
  for width in [375, 1280] {
    tab.resize(width, 800)
    check_captions(tab)
    expect pictured_chambers(tab) == names
  }
}

// The widest names of each length that's drawn differently, some that break badly, and drawn ones.
fn awkward_names(count: Int) -> List<List<Text>> {
  var rng = random.new(u64(count))
  letters = "ABCDEFGHIJKLMNOPQRSTUVWXYZabcdefghijklmnopqrstuvwxyz0123456789   ---"
  drawn = List.filled_by(count, _ => {
    middle = List.filled_by(4 + rng.below(7), _ => "{Char(letters[rng.below(letters.size)])}")
    "M{middle.join("").replace("  ", " W")}m"
  })

  lopsided: List<Text> = [
    "W WWWWWWWWWW", "MMMMMMMMMM-M", "mmmmmmmmmmmm", "WWWWW WWWWWW", "OOOOOOOOOOOO", "W-W-W W-W-WW",
  ]
  [List.filled(count, "W".repeat(12)), List.filled(count, "W".repeat(8)), lopsided[..count], drawn]
}

fn check_at_each_width(tab: BrowserTab) {
  for width in [375, 639, 1280] {
    tab.resize(width, 800)
    check_captions(tab)
  }
}

test "every caption is whole and clear, with any number of chambers, in a run and in a trial" {
  set_time_limit(5m)
  count = each(1..=max_chambers)
  tab = open_tab("/")
  for names in awkward_names(count) {
    visit_chambers(tab, names)
    expect pictured_chambers(tab) == names
    check_at_each_width(tab)
    tab.click("See W{count}’s trial")
    expect chamber_captions(tab).has("needs {names[0]}")
    check_at_each_width(tab)
    tab.click("Close trial")
    if count == 1 { continue }

    tab.click("Force W{count}")
    tab.type("Moves made", tab.attribute("Moves made", "max") else panic("the slider has no end"))
    expect chamber_captions(tab).all(caption => caption == "blocked for good")
    check_at_each_width(tab)
  }
}

// There's a wafer for each chamber, and each has two steps that list the same three.
fn visit_triplets(tab: BrowserTab, chambers: List<Text>) {
  recipes = [0, 3].map(first => {
    step = Step(List.filled_by(3, at => Size((first + at) % chambers.size)), 3600)
    Recipe { name: "From {first}", steps: [step, step] }
  })

  lot = List.filled_by(chambers.size, wafer => Size(wafer / 3))
  visit_tool(tab, Tool { name: "Triplets", chambers, recipes, lot, transfer_seconds: 1 })
}

test "a trial's caption that names three chambers is whole and clear" {
  set_time_limit(5m)
  count = each(3..=max_chambers)
  tab = open_tab("/")
  for names in awkward_names(count) {
    visit_triplets(tab, names)

    // Every chamber is full once the wafer that's tried has moved.
    tab.type("Moves made", "{count - 1}")
    tab.press("t")
    captions = chamber_captions(tab)
    expect captions[0] == "needs {names[..3].join(" or ")}"
    expect captions.all(it => it.split_text(" or ").list().size == 3)
    check_at_each_width(tab)
  }
}

fn fits_phone(tab: BrowserTab, frames: [Str]) -> Bool {
  frames.all(frame => not tab.overflows_horizontally(css(frame)))
}

test "cards, trials and the editor fit a phone, with three long names in a step" {
  set_time_limit(120s)
  tab = open_tab("/")
  visit_triplets(tab, ["A", "B", "C"].map(letter => "WWWWWWWWWWW{letter}"))
  tab.resize(375, 800)
  tab.type("Moves made", "1")
  expect tab.is_visible("Move W2 to WWWWWWWWWWWC instead")
  expect fits_phone(tab, ["html", ".candidate:first-child", ".candidate:last-child"])
  tab.press("t")
  expect fits_phone(tab, ["html", "#tool", "#look-ahead"])
  tab.click("Edit the tool")
  expect fits_phone(tab, [".editor"])
  editor = tab.bounding_box(css(".editor"))
  for box in tab.bounding_boxes(css(".recipe :is(select, input, button)")) {
    expect editor.x <= box.x and box.x + box.width <= editor.x + editor.width
  }
}
