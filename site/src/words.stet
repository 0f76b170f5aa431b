// How the page names things. People count wafers and moves from 1.
import ./rules/circle { Circle }
import ./rules/layout { Layout }
import ./rules/tool { Place, Tool }

pub const load_port_name = "Load port"
pub const unload_port_name = "Unload port"

pub fn wafer_name(wafer: Size) -> Text { "W{wafer + 1}" }

pub fn place_name(tool: Tool, place: Place) -> Text {
  match place {
    :load_port => load_port_name
    :chamber(chamber) => tool.chambers[chamber]
    :unload_port => unload_port_name
  }
}

pub fn seconds(count: Int) -> Text { "{count.with_commas()} s" }

// For a time that may have been cut short by the end of the run.
pub fn seconds_or_more(count: Int, is_cut_short: Bool) -> Text {
  if is_cut_short { "{seconds(count)} or more" } else { seconds(count) }
}

pub fn transfer(tool: Tool, from: Place, to: Place) -> Text {
  "{place_name(tool, from)} → {place_name(tool, to)}"
}

// This follows the name of the wafer that's waiting.
pub fn wait(tool: Tool, layout: Layout, wafer: Size, holder: Size) -> Text {
  (here, wanted) = (place_name(tool, layout.place(wafer)), place_name(tool, layout.place(holder)))
  "is in {here} and needs {wanted}, which holds {wafer_name(holder)}."
}

pub fn chain(circle: Circle) -> Text {
  holders = circle.links().map(link => wafer_name(link.1))
  "{wafer_name(circle.wafers[0])} waits for {holders.join(", which waits for ")}"
}

// The wafers in the order that they'd leave, which each does at its last move.
pub fn leavers(order: [Size]) -> Text {
  var names = List<Text>()
  for turn, wafer in order {
    if not order[turn + 1..].has(wafer) { names.push(wafer_name(wafer)) }
  }

  names.join(", ")
}

pub fn finishing_order(order: [Size]) -> Text {
  if order.is_empty() { "No wafer is left inside." } else { "Finishing order: {leavers(order)}." }
}

expect finishing_order([0, 2, 2, 0, 1]) == "Finishing order: W3, W1, W2."
