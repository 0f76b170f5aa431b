import json
import random
import test_tabs { BrowserTab, css, open_tab, role, wait }
import ./page_reading { figures, tool_title }
import ./page_steps {
  click_all, delete_tool, open_stored, pick_tool, save_as, shelf_key, shelf_text, visit_stored,
}
import ./rules/samples { tool_of }
import ./rules/tool { Seconds }

with test_tabs

// With so few names, tools often want the same one. The last is as long as a name can be.
const tool_names: List<Text> = ["Bench", "bench", "Rig", "Six-chamber metallization tool"]

fn stored(tab: BrowserTab) -> Shelf {
  json.decode<Shelf>(tab.stored(:local, shelf_key) else return Shelf {})
}

fn is_same_name(one: Str, other: Str) -> Bool { one.lower_ascii() == other.lower_ascii() }

fn holds_just(tab: BrowserTab, expected: [Tool]) -> Bool {
  found = stored(tab).tools
  found.size == expected.size and expected.all(it => found.has(it))
}

// Someone at the page. Each tool that's saved has a transfer time of its own, to tell it apart.
type Engineer {
  tab: BrowserTab,
  last_seconds: Seconds = 10,
  is_editing: Bool = false,
  original: Tool? = none,
  deleted: Tool? = none,
}

// The tool that's open, if it's a saved one.
fn Engineer.saved_tool(self) -> Tool? {
  shelf = stored(@tab)
  shelf.tools.first_where(it => shelf.last_opened == it)
}

fn Engineer.start_editing(edit self) {
  if @is_editing { return }
  @original = @saved_tool()
  @tab.click("Edit the tool")
  @is_editing = true
}

fn Engineer.open_menu(edit self) {
  if @is_editing {
    @tab.click("Cancel")
    if @tab.is_visible("Discard") { @tab.click("Discard") }
    @is_editing = false
  }

  @tab.click("Open a tool")
}

fn Engineer.open(edit self, name: Str) {
  if not stored(@tab).tools.any(it => it.name == name) { return }
  @open_menu()
  @tab.click("Open {name}")
}

// Another tab saves a tool, and this one doesn't hear of it before its next click.
fn Engineer.be_overtaken(edit self, rival: Text?) {
  name = rival else return
  @last_seconds += 1
  var shelf = stored(@tab)
  shelf.tools.retain(it => not is_same_name(it.name, name))
  shelf.tools.push(Tool { ..tool_of(["A"]), name, transfer_seconds: @last_seconds })
  @tab.store(:local, shelf_key, json.encode(shelf), is_heard: false)
}

// A form replaces only the tool that it was opened on, and is refused any other's name.
fn Engineer.save(edit self, name: Str, rival: Text?) {
  @start_editing()
  @be_overtaken(rival)
  @last_seconds += 1
  @tab.type("Tool name", name)
  @tab.type("Seconds for a transfer", "{@last_seconds}")
  before = stored(@tab).tools
  @tab.click("Save and plan")
  if before.any(it => is_same_name(it.name, name) and @original != it) {
    expect holds_just(@tab, before)
    expect @tab.is_visible("There’s already a tool called “{name}”.")
    return
  }

  expect not @tab.is_visible("Describe the tool")
  @is_editing = false
  saved = @saved_tool() else panic("the tool wasn't saved")
  expect saved.name == name and saved.transfer_seconds == @last_seconds
  expect holds_just(@tab, before.filter(it => not is_same_name(it.name, name)) + [saved])
}

fn Engineer.delete(edit self, rival: Text?) {
  if @deleted is not none { return }
  shown = @saved_tool() else return
  @open_menu()
  @be_overtaken(rival)
  before = stored(@tab).tools
  @tab.click("Delete {shown.name}")
  expect holds_just(@tab, before.filter(it => it != shown))
  @deleted = shown
}

fn Engineer.undo(edit self, rival: Text?) {
  deleted = @deleted.take() else return
  @be_overtaken(rival)
  before = stored(@tab).tools
  @tab.click("Undo")
  restored = @saved_tool() else panic("the tool didn't come back")
  expect Tool { ..restored, name: deleted.name } == deleted
  expect holds_just(@tab, before + [restored])
  expect (restored.name != deleted.name) == before.any(it => is_same_name(it.name, deleted.name))
}

test "whatever is done, a saved tool stays until it's edited or deleted, and can be saved again" {
  set_time_limit(5m)
  var rng = random.new(u64(each(0..4))), engineer = Engineer { tab: open_tab("/") }
  for _ in 0..50 {
    name = tool_names[rng.below(tool_names.size)]
    rival: Text? = if rng.below(4) == 0 { tool_names[rng.below(tool_names.size)] } else { none }
    match rng.below(6) {
      0 => engineer.open(name)
      1 => engineer.start_editing()
      2 => engineer.delete(rival)
      3 => engineer.undo(rival)
      else => engineer.save(name, rival)
    }

    // The editor would take each saved tool back as it is.
    kept = stored(engineer.tab).tools
    for tool in kept {
      expect Draft(tool).problem(kept.filter(it => it != tool).map(it => it.name)) is none
    }
  }
}

// As stored, a tool with one chamber, one step and one wafer. A step of 0 s can't be read.
fn tool_text(name: Str, seconds: Int) -> Text {
  json.fill(
    `{"name": ?, "chambers": ["A"], "recipes": [{"name": "R", "steps": [{"chamber": 0, "seconds": ?}]}], "lot": [0], "transfer_seconds": 5}`,
    name,
    seconds,
  )
}

// The names of the saved tools in the menu.
fn listed(tab: BrowserTab) -> List<Text> {
  tab.click("Open a tool")
  items = tab.texts(role(:menuitemradio))[Example.all.size..].map(item => copy item)
  tab.press("escape")
  items.map(item => Text(item.cut_text(" Yours: ").0))
}

fn is_in_storage(tab: BrowserTab, text: Str) -> Bool {
  tab.stored_keys(:local).any(key => tab.stored(:local, key) is some(kept) and kept.contains(text))
}

test "a damaged tool is reported and kept, and doesn't hide a good one" {
  set_time_limit(120s)
  (bench, rig) = (tool_text("Bench", 30), tool_text("Rig", 0))
  tab = open_stored(shelf_text([bench, rig], last_opened: bench))
  expect tool_title(tab) == "Bench" and figures(tab).run_time == "40 s"

  // The notice waits for someone who has looked away.
  wait(1m)
  expect tab.is_visible("1 saved tool couldn’t be read.")
  expect listed(tab) == ["Bench"]
  save_as(tab, "Third")
  tab.reload()
  expect listed(tab) == ["Bench", "Third"] and is_in_storage(tab, rig)
  expect not tab.screen().contains("couldn’t be read")
}

test "if the damaged tool was open last, Two products opens, and the tool is counted once" {
  set_time_limit(120s)
  (bench, rig) = (tool_text("Bench", 30), tool_text("Rig", 0))
  tab = open_stored(shelf_text([bench, rig], last_opened: rig))
  expect tool_title(tab) == "Two products" and listed(tab) == ["Bench"]
  expect tab.is_visible("1 saved tool couldn’t be read.")
}

test "text that can't be divided into tools is reported" {
  tab = open_stored(`{"tools": [`)
  expect tool_title(tab) == "Two products"
  expect tab.is_visible("Your saved tools couldn’t be read.")
}

test "tools that were saved with names that can't be told apart still open, and none is lost" {
  set_time_limit(120s)
  twins = Tool { ..tool_of(["AB"]), chambers: ["Etch A", "Etch  A"] }
  titles: List<Text> = ["Old rig", "Old  rig", "\u{200b}"]
  saved = titles.map(name => Tool { ..twins, name })
  tab = open_stored(shelf_text(saved.map(tool => json.encode(tool))))
  for at, tool in saved {
    tab.click("Open a tool")
    tab.click(css("[aria-label='Open {tool.name}']"))
    expect stored(tab).last_opened == tool and figures(tab).run_time == "26 s"
    if at > 0 { continue }

    // Mending its chambers isn't enough, while its name is another tool's too.
    tab.click("Edit the tool")
    tab.type("Name of chamber 2", "Etch B")
    tab.click("Save and plan")
    expect tab.is_visible("There’s already a tool called “Old rig”.")
    click_all(tab, ["Cancel", "Discard"])
  }

  expect holds_just(tab, saved) and listed(tab).size == 3
}

test "undoing a deletion adds a number to a name that only a space tells from another's" {
  set_time_limit(120s)
  (first, second) =
    (Tool { ..tool_of(["A"]), name: "Old rig" }, Tool { ..tool_of(["B"]), name: "Old  rig" })
  tab = open_stored(shelf_text([json.encode(first), json.encode(second)]))
  click_all(tab, ["Open a tool", css("[aria-label='Open Old  rig']")])
  delete_tool(tab, "Old rig")
  tab.click("Undo")
  restored = Tool { ..second, name: "Old  rig 1" }
  expect stored(tab).last_opened == restored and stored(tab).tools == [first, restored]
  expect tool_title(tab) == "Old rig 1"
}

// Each of these is a way for a tool to be damaged. json.parse couldn't read the last two at all.
fn damaged_texts(name: Str) -> List<Text> {
  whole = tool_text(name, 30)
  [
    tool_text(name, 0),
    whole.replace(`"chamber":0`, `"chamber":1`),
    whole.replace(`"lot":[0],`, ""),
    whole.replace(`["A"]`, `"A"`),
    whole.replace("30", "1e999"),
    json.quote(name),
    whole.replace("30", `"\ud800"`),
    whole.replace(`"lot":`, `"lot":[],"lot":`),
    whole.replace(`"A"`, "[".repeat(200) + "]".repeat(200)),
  ]
}

test "whatever is damaged and whatever is done next, good tools are listed and no text is lost" {
  set_time_limit(120s)
  first_kind = each(0..9)
  var rng = random.new(u64(first_kind)), entries = List<Text>()
  var good = List<Text>(), damaged = List<Text>()
  for at in 0..5 {
    name = "Tool {at}"
    if at == first_kind % 5 or rng.below(3) == 0 {
      damaged.push(damaged_texts(name)[(first_kind + damaged.size) % 9])
      entries.push(damaged[damaged.size - 1])
    } else {
      good.push(name)
      entries.push(tool_text(name, 30))
    }
  }

  last = rng.below(entries.size)
  tab = open_stored(shelf_text(entries, last_opened: entries[last]))
  expect tool_title(tab) == if good.has("Tool {last}") { "Tool {last}" } else { "Two products" }
  expect tab.is_visible("{damaged.size.with_noun("saved tool", "saved tools")} couldn’t be read.")
  expect listed(tab) == good
  for step in 0..4 {
    // More damage is done, which this tab doesn't hear of before its next click.
    text = tab.stored(:local, shelf_key) else panic("nothing is stored")
    damaged.push(damaged_texts("Late {step}")[rng.below(9)])
    separator = if text.contains(`"tools":[]`) { "" } else { "," }
    spoiled = text.replace(`"tools":[`, "\"tools\":[{damaged[damaged.size - 1]}{separator}")
    tab.store(:local, shelf_key, spoiled, is_heard: false)

    shown = tool_title(tab)
    if good.has(shown) and rng.below(2) == 0 {
      delete_tool(tab, shown)
      good.retain(name => name != shown)
    } else if rng.below(2) == 0 {
      pick_tool(tab, good.first() else "Head-on")
    } else {
      save_as(tab, "New {step}")
      good.push("New {step}")
    }

    if rng.below(2) == 0 { tab.reload() }
    expect listed(tab) == good
    for lost in damaged { expect is_in_storage(tab, lost) }
  }
}

test "damage outside any tool hides nothing that can be read, and is kept however often it's done" {
  set_time_limit(120s)
  (bench, rig) = (tool_text("Bench", 30), tool_text("Rig", 0))
  tab = open_tab("/")
  var damaged = List<Text>()
  rounds: List<(Text, Text, Text, List<Text>)> = [
    (`{"tools": [`, `{"tools": [`, "Two products", []),
    ("[{bench}]", "[{bench}]", "Two products", []),
    ("\{\"tools\":\{\"0\":{bench}},\"last_opened\":{bench}}", "\{\"0\":{bench}}", "Bench", []),
    ("\{\"tols\":[{bench}]}", bench, "Two products", []),
    (shelf_text([bench], last_opened: rig), rig, "Two products", ["Bench"]),
  ]

  for (text, unreadable, opens, lists) in rounds {
    visit_stored(tab, text)
    expect tool_title(tab) == opens and listed(tab) == lists
    expect tab.is_visible("Your saved tools couldn’t be read.") == lists.is_empty()
    expect tab.screen().contains("couldn’t be read") == lists.is_empty()
    save_as(tab, "Third")
    expect listed(tab) == lists + ["Third"] and is_in_storage(tab, unreadable)

    // The next round overwrites the shelf, but not what was put aside under other keys.
    if json.try_decode<Map<Text, json.RawJson>>(text) is none { damaged.push(unreadable) }
    for lost in damaged { expect is_in_storage(tab, lost) }
  }
}

test "a damaged tool is still there after a save that there's no room for" {
  set_time_limit(120s)
  (bench, rig) = (tool_text("Bench", 30), tool_text("Rig", 0))
  tab = open_stored(shelf_text([bench, rig], last_opened: bench))
  tab.set_storage_full(true)
  save_as(tab, "Third")
  tab.reload()
  expect listed(tab) == ["Bench"] and is_in_storage(tab, rig)
}

test "a tool that there's no room to save still opens, and is gone without a notice at a reload" {
  set_time_limit(120s)
  tab = open_stored(shelf_text([tool_text("Old rig", 30)]))
  tab.set_storage_full(true)
  save_as(tab, "Bench")
  expect tool_title(tab) == "Bench"
  expect tab.is_visible("Your changes couldn't be saved on this device.")
  tab.reload()
  expect tool_title(tab) == "Two products" and tab.count(css(".toast")) == 0
  expect listed(tab) == ["Old rig"]
}
