// The tools that are saved in the browser: those that an engineer has described, and the one that
// was open last.
import json { Json }
import storage
import ./draft { unused_name }
import ./examples { Example }
import ./rules/tool { Tool }

data Shelf { tools: List<Tool> = [], last_opened: Tool? = none }
Shelf is Json

live store = storage.slot("wafer-tools", Shelf {})

pub live tools = @store.value.tools
pub live names = @tools.map(it => it.name)
pub live last_opened = @store.value.last_opened else Example.two_products.tool()

pub fn remember_opened(opened: Tool) { @store.change(shelf => shelf.last_opened = copy opened) }

// This replaces the tool of the same name, if there's one.
pub fn save(saved: Tool) {
  @store.change(shelf => {
    shelf.tools.retain(other => other.name != saved.name)
    shelf.tools.push(saved)
  })
}

pub fn remove(name: Str) {
  @store.change(shelf => shelf.tools.retain(other => other.name != name))
}

// Puts back a tool that was removed. It's renamed if another has taken its name since.
pub fn restore(removed: Tool) -> Tool {
  name = if @names.has(removed.name) {
    unused_name(removed.name, @names)
  } else {
    copy removed.name
  }

  restored = Tool { ..removed, name }
  save(restored)
  restored
}
