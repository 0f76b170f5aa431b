// Tells the story of a trial, with a sentence for each of its steps.
import ./names { drawn_place_name }
import ./rules/layout { Hop, Layout }
import ./rules/tool { Tool }
import ./rules/trial { DeadEnd, Trial }
import ./words { wafer_name }

pub fn narrate(tool: Tool, trial: Trial, at: Size) -> Text {
  layout = trial.steps[at].layout
  match trial.steps[at].event {
    :suppose(hop) => "Suppose {wafer_name(hop.wafer)} moves to {drawn_place_name(tool, hop.to)}."
    :run_out(wafer, road) => {
      places = road.map(place => drawn_place_name(tool, place)).join(" → ")
      "{wafer_name(wafer)} has a clear road: {places}."
    }
    :guess(hop, stays) => guess(tool, trial.steps[at - 1].layout, hop, stays)
    :dead_end(kind) => "Dead end: {dead_end(layout, kind)}."
    :take_back(wafer) =>
      "Put {wafer_name(wafer)} back in {drawn_place_name(tool, layout.place(wafer))}."
    :skip_rest(wafers) => {
      all = if wafers.size == 2 { "both" } else { "all" }
      "{words.all_of(wafers)} can’t {all} finish, wherever the others go, so no other guess here can do better."
    }
    :found => "No wafer is left inside, so the move is allowed."
    :exhausted => "No order finishes every wafer, so the move is refused."
  }
}

fn dead_end(layout: Layout, kind: DeadEnd) -> Text {
  match kind {
    :circle(circle) => words.chain(circle)
    :boxed_in(wafers) => "however long {words.all_of(wafers)} stay in their chambers, each way out is held by another of them"
    :tried_before(wafers) if wafers.size == layout.wafers_inside().size =>
      "this position has been tried already"
    :tried_before(wafers) =>
      "the position of {words.all_of(wafers)} has been tried already, and the others can’t help"
  }
}

// A step within one chamber is never a guess by itself, so this says why wherever one could be
// made.
fn guess(tool: Tool, before: Layout, hop: Hop, stays: Size) -> Text {
  can_stay = before.wafers_inside().any(wafer => before.next_places(wafer).has(before.place(wafer)))
  reason = if can_stay { ", and a step within one chamber makes no room" } else { "" }
  here = drawn_place_name(tool, before.place(hop.wafer))
  delay = if stays > 0 {
    ", after {stays.with_noun("more step", "more steps")} in {here}"
  } else {
    ""
  }

  "No road is clear{reason}. Try {wafer_name(hop.wafer)} in {drawn_place_name(tool, hop.to)}{delay}."
}
