// The tools that are saved in the browser: those that an engineer has described, and the one that
// was open last. Each change is decided inside `change`, where it sees what other tabs have saved.
import json { Json }
import storage
import ./draft { Draft }
import ./examples { Example }
import ./rules/tool { Tool }
import ./saved_tools

data Shelf { tools: List<Tool> = [], last_opened: Tool? = none }
Shelf is Json

live store = storage.slot("wafer-tools", Shelf {})

pub live tools = @store.value.tools
pub live names = @tools.map(it => it.name)
pub live last_opened = @store.value.last_opened else Example.two_products.tool()

pub fn remember_opened(opened: Tool) { @store.change(shelf => shelf.last_opened = copy opened) }

// Fails with the draft's Problem. `original` is the saved tool that the editor was opened on.
pub fn save(draft: Draft, original: Tool?) -> Tool {
  @store.change(shelf => saved_tools.save(edit shelf.tools, draft, original))
}

pub fn remove(removed: Tool) {
  @store.change(shelf => shelf.tools.retain(it => it != removed))
}

pub fn restore(removed: Tool) -> Tool {
  @store.change(shelf => saved_tools.restore(edit shelf.tools, removed))
}
