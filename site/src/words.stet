// The phrases that the page is made of. A place in one has its drawn name, and people count wafers
// and moves from 1.
import ./names { drawn_place_name }
import ./rules/circle { Circle }
import ./rules/layout { Hop, Layout }
import ./rules/tool { Place, Tool }

pub fn wafer_name(wafer: Size) -> Text { "W{wafer + 1}" }

// Two wafers or more, by their numbers.
pub fn all_of(wafers: [Size]) -> Text {
  names = wafers.sorted().map(wafer_name)
  "{names[..names.size - 1].join(", ")} and {names[names.size - 1]}"
}

pub fn any_of(tool: Tool, places: [Place]) -> Text {
  places.map(place => drawn_place_name(tool, place)).join(" or ")
}

// A move goes by its wafer's name, and by its chamber's too where there's a choice.
pub fn hop_name(tool: Tool, layout: Layout, hop: Hop) -> Text {
  name = wafer_name(hop.wafer)
  if layout.has_choice(hop.wafer) { "{name} to {drawn_place_name(tool, hop.to)}" } else { name }
}

pub fn seconds(count: Int) -> Text { "{count.with_commas()} s" }

// For a time that may have been cut short by the end of the run.
pub fn seconds_or_more(count: Int, is_cut_short: Bool) -> Text {
  if is_cut_short { "{seconds(count)} or more" } else { seconds(count) }
}

pub fn transfer(tool: Tool, from: Place, to: Place) -> Text {
  "{drawn_place_name(tool, from)} → {drawn_place_name(tool, to)}"
}

// A circle goes in the order that its wafers wait. With a choice there's no one such order, so it
// goes by their numbers.
pub fn in_order(circle: Circle) -> List<Size> {
  if circle.has_choice() { circle.wafers.sorted() } else { copy circle.wafers }
}

// This follows the name of the wafer that's waiting.
pub fn wait(tool: Tool, circle: Circle, wafer: Size) -> Text {
  needs = circle.holders(wafer).map(holder => {
    "{drawn_place_name(tool, circle.layout.place(holder))}, which holds {wafer_name(holder)}"
  })

  "is in {drawn_place_name(tool, circle.layout.place(wafer))} and needs {needs.join(", or ")}."
}

pub fn chain(circle: Circle) -> Text {
  if circle.has_choice() {
    waits = in_order(circle).map(it => "{wafer_name(it)} waits for {holder_names(circle, it)}")
    return waits.join(", ")
  }

  holders = circle.wafers.map(wafer => holder_names(circle, wafer))
  "{wafer_name(circle.wafers[0])} waits for {holders.join(", which waits for ")}"
}

fn holder_names(circle: Circle, wafer: Size) -> Text {
  circle.holders(wafer).map(wafer_name).join(" or ")
}

// The wafers in the order that they'd leave.
pub fn leavers(order: [Hop]) -> Text {
  var names = List<Text>()
  for hop in order {
    if hop.to == :unload_port { names.push(wafer_name(hop.wafer)) }
  }

  names.join(", ")
}

pub fn finishing_order(order: [Hop]) -> Text {
  if order.is_empty() { "No wafer is left inside." } else { "Finishing order: {leavers(order)}." }
}

expect finishing_order([
  Hop(0, :chamber(0)), Hop(2, :chamber(1)), Hop(2, :unload_port), Hop(0, :unload_port),
  Hop(1, :unload_port),
]) == "Finishing order: W3, W1, W2."
