// A tool is marked in the browser's storage for as long as it's being opened. If the page is closed
// or crashes meanwhile, the next visit finds the mark and doesn't start on that tool.
import json
import ./examples { Example }
import ./rules/tool { Tool }
import ./shelf

// The mark isn't part of the shelf, since a visit would then put damaged text aside unasked.
const mark_key = "wafer-opening"

// Between openings, blanks hold the room for any name, in case storage fills up.
const no_mark: Text = " ".repeat(200)

// The name of the tool that didn't finish opening before this visit.
pub var unfinished: Text? = marked_name()

fn marked_name() -> Text? { json.try_decode<Text>(try Storage.get(:local, mark_key)) }

fn mark(tool: Tool) { _ = Storage.set(:local, mark_key, json.encode(tool.name)) }

// The tool that this visit starts on.
pub fn begin_visit() -> Tool {
  if @unfinished is not none { return Example.two_products.tool() }
  mark(shelf.last_opened)
  shelf.last_opened
}

pub fn begin(tool: Tool) {
  shelf.remember_opened(tool)
  mark(tool)
}

// Another tab may have marked a tool of its own since, and that mark stays.
pub fn finish(name: Str) {
  if marked_name() != name { return }
  if not Storage.set(:local, mark_key, no_mark) { _ = Storage.set(:local, mark_key, none) }
}

// Later visits start on Two products too, and say nothing.
pub fn give_up(name: Str) {
  shelf.forget_opened()
  finish(name)
}
