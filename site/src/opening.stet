// The whole life of an opening. Planning can take seconds or crash the tab, so a tool is marked in
// the browser's storage for as long as it's being opened.
//
// 1. The mark is set before the tool is planned: by `begin_visit` as the page loads, and by `begin`
//    for each later tool.
// 2. `finish` clears it once the tool has been drawn.
// 3. If the page stops in between, the next visit finds the mark. It starts on Two products,
//    `report_troubles` says why, and `give_up` forgets the tool that was open last.
import json
import widgets/toasts
import ./examples { Example }
import ./names { drawn }
import ./rules/tool { Tool }
import ./shelf { Damage }

// The mark isn't part of the shelf, since a visit would then put damaged text aside unasked.
const mark_key = "wafer-opening"

// Between openings, blanks hold the room for any name, in case storage fills up.
const no_mark: Text = " ".repeat(200)

// What this visit found in storage, before it changed anything. `unfinished` is the name in the
// mark.
type Visit { first_tool: Tool, unfinished: Text?, damage: Damage? }

// This writes to storage as the page loads. No task could do it instead, since the session plans
// `first_tool` before any has started.
var visit = begin_visit()

var name_being_opened: Text? = @visit.first_tool.name

pub live first_tool = @visit.first_tool

fn begin_visit() -> Visit {
  unfinished = marked_name()
  tool = if unfinished is none { shelf.last_opened } else { Example.two_products.tool() }
  if unfinished is none { set_mark(tool.name) }
  Visit { first_tool: tool, unfinished, damage: shelf.damage }
}

// The caller goes on to plan the tool and show it, and has nothing to do after that.
pub fn begin(tool: Tool) {
  shelf.remember_opened(tool)
  set_mark(tool.name)
  @name_being_opened = tool.name
}

task finish {
  run while @name_being_opened is not none

  // This lets the page be drawn first. It can't wait for a frame, since a hidden tab has none.
  await sleep(0s)
  clear_mark(@name_being_opened else return)
  @name_being_opened = none
}

task report_troubles {
  match @visit.damage {
    some(:tools(count)) => warn("{count.with_noun("saved tool", "saved tools")} couldn’t be read.")
    some(:list) => warn("Your saved tools couldn’t be read.")
    none => {}
  }

  if @visit.unfinished is some(name) { warn("“{drawn(name)}” didn’t finish opening last time.") }
}

// Later visits start on Two products too, and say nothing.
task give_up {
  name = @visit.unfinished else return
  shelf.forget_opened()
  clear_mark(name)
}

// The notice stays until it's dismissed.
fn warn(notice: Str) { toasts.show(notice, kind: :warning, duration: 0s) }

fn marked_name() -> Text? { json.try_decode<Text>(try Storage.get(:local, mark_key)) }

fn set_mark(name: Text) { _ = Storage.set(:local, mark_key, json.encode(name)) }

// Another tab may have marked a tool of its own since, and that mark stays.
fn clear_mark(name: Str) {
  if marked_name() != name { return }
  if not Storage.set(:local, mark_key, no_mark) { _ = Storage.set(:local, mark_key, none) }
}
