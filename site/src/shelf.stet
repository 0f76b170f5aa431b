// The tools that are saved in the browser: those that an engineer has described, and the one that
// was open last. Each change is decided inside `change`, where it sees what other tabs have saved.
import json { Json, RawJson }
import storage
import ./draft { Draft }
import ./examples { Example }
import ./rules/tool { Tool }
import ./saved_tools

// What couldn't be read: some number of tools, or the list of them.
pub type Damage = tools(Size) | list

// `unread` keeps the text of each part that couldn't be read. Once it's saved there, it's no longer
// counted as `damage`.
data Shelf {
  tools: List<Tool> = [],
  last_opened: Tool? = none,
  unread: List<RawJson> = [],
  damage: Damage? = none,
}

Shelf is Json { skip damage }

// If this gives none, the slot puts the whole text aside before it next saves.
fn read_shelf(text: Str) -> Shelf? {
  json.decode_saved<Shelf>(text) catch _ { salvage(text) }
}

// Reads each part by itself, so that none can spoil another.
fn salvage(text: Str) -> Shelf? {
  parts = try json.try_decode<Map<Text, RawJson>>(text)
  var shelf = Shelf {}
  for name, part in parts {
    if part.text() == "null" { continue }
    if name == "tools" and json.try_decode<List<RawJson>>(part.text()) is some(entries) {
      shelf.add_tools(entries)
    } else if name == "last_opened" and json.try_decode<Tool>(part.text()) is some(tool) {
      shelf.last_opened = tool
    } else if name == "unread" and json.try_decode<List<RawJson>>(part.text()) is some(earlier) {
      shelf.unread += earlier
    } else {
      shelf.unread.push(part)

      // The last tool opened is only a copy. A part with a strange name may have been the list.
      if name == "tools" or (name != "last_opened" and not parts.has("tools")) {
        shelf.damage = :list
      }
    }
  }

  shelf
}

fn Shelf.add_tools(edit self, entries: [RawJson]) {
  var damaged_count: Size = 0
  for entry in entries {
    if json.try_decode<Tool>(entry.text()) is some(tool) {
      @tools.push(tool)
    } else {
      @unread.push(entry)
      damaged_count += 1
    }
  }

  if damaged_count > 0 { @damage = :tools(damaged_count) }
}

live store = storage.slot("wafer-tools", Shelf {}, from_text: read_shelf)

pub live tools = @store.value.tools
pub live names = @tools.map(it => it.name)
pub live last_opened = @store.value.last_opened else Example.two_products.tool()
pub live damage: Damage? = if @store.is_unreadable { :list } else { @store.value.damage }

pub fn remember_opened(opened: Tool) { @store.change(shelf => shelf.last_opened = copy opened) }

pub fn forget_opened() { @store.change(shelf => shelf.last_opened = none) }

// Fails with the draft's Problem. `original` is the saved tool that the editor was opened on.
pub fn save(draft: Draft, original: Tool?) -> Tool {
  @store.change(shelf => saved_tools.save(edit shelf.tools, draft, original))
}

pub fn remove(removed: Tool) {
  @store.change(shelf => shelf.tools.retain(it => it != removed))
}

pub fn restore(removed: Tool) -> Tool {
  @store.change(shelf => saved_tools.restore(edit shelf.tools, removed))
}
