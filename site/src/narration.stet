// Tells the story of a trial, with a sentence for each of its steps.
import ./rules/tool { Tool }
import ./rules/trial { Trial }
import ./words { place_name, wafer_name }

pub fn narrate(tool: Tool, trial: Trial, at: Size) -> Text {
  layout = trial.steps[at].layout
  match trial.steps[at].event {
    :suppose(hop) => "Suppose {wafer_name(hop.wafer)} moves to {place_name(tool, hop.to)}."
    :run_out(wafer, road) => {
      places = road.map(place => place_name(tool, place)).join(" → ")
      "{wafer_name(wafer)} has a clear road: {places}."
    }
    :advance(hop) => "No road is clear. Try {wafer_name(hop.wafer)} in {place_name(tool, hop.to)}."
    :dead_end(circle) => "Dead end: {words.chain(circle)}."
    :tried_before => "Dead end: this position has been tried already."
    :take_back(wafer) => {
      put_back = "Put {wafer_name(wafer)} back in {place_name(tool, layout.place(wafer))}."
      if not layout.must_stay(wafer) { return put_back }
      "{put_back} That step changed nothing for the others, so no other guess here can do better."
    }
    :found => "No wafer is left inside, so the move is allowed."
    :exhausted => "No order finishes every wafer, so the move is refused."
  }
}
