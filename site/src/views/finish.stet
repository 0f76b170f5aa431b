// What each wafer went through, once the whole lot is out.
import ../names { drawn_recipe_name }
import ../report
import ../session
import ../words { seconds }
import ./chips { WaferChip }

pub view Finish() {
  <ul class="list journeys" aria-label="Each wafer’s time in the tool">
    for wafer in 0..session.tool.lot.size {
      journey = report.journey(session.run, wafer)
      <li>
        <WaferChip wafer={wafer}/>
        <div>
          "In at {seconds(journey.entered)}, out at {seconds(journey.left)}"
          <small>{drawn_recipe_name(session.tool.recipe_of(wafer))}</small>
        </div>
        if journey.waited > 0 {
          <span class="badge warning">"Waited {seconds(journey.waited)}"</span>
        }
      </li>
    }
  </ul>
}
