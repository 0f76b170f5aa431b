// How a tool joins those that are saved.
import ./draft { Draft }
import ./names { has_name, is_same_name, unused_name }
import ./rules/tool { Tool }

// A draft may keep the name of its `original`, the saved tool that the editor was opened on.
pub fn names_taken(tools: [Tool], original: Tool?) -> List<Text> {
  tools.filter(it => original != it).map(it => it.name)
}

// The draft replaces its original if it has kept that one's name, and otherwise is a new tool.
pub fn save(edit tools: List<Tool>, draft: Draft, original: Tool?) -> Tool {
  claim if fails { tools == old tools } else { tools.has(result) }
  claim every tool in old tools { tools.has(tool) or original == tool }

  saved = draft.to_tool(names_taken(tools, original))
  tools.retain(it => original != it or not is_same_name(it.name, saved.name))
  tools.push(saved)
  saved
}

// Puts back a tool that was removed. It's renamed if another has taken its name since.
pub fn restore(edit tools: List<Tool>, removed: Tool) -> Tool {
  claim tools == old tools + [result] and result == Tool { ..removed, name: result.name }

  names = tools.map(it => it.name)
  name = if has_name(names, removed.name) {
    unused_name(removed.name, names)
  } else {
    copy removed.name
  }

  restored = Tool { ..removed, name }
  tools.push(restored)
  restored
}
