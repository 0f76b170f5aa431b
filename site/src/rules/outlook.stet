// How a run stands at a turn.
import ./circle {
  Circle, circle_rules_out_finishing, find_circles, has_circle, is_among, is_circle,
}
import ./finishing { can_finish }
import ./run { Run, only_forcing_dooms }

// A run is `doomed` between a forced move and the closing of a circle.
pub type Outlook = running | finished | doomed | deadlock(List<Circle>)

pub fn outlook_at(run: Run, turn: Size) -> Outlook {
  // Deadlock is announced only with a circle of wafers that are waiting at this very turn.
  claim if result is :deadlock(circles) {
    circles.size > 0 and every circle in circles { circle.layout == run.layouts[turn] }
  }

  claim if turn > 0 and run.moves[turn - 1].permit != :forced { result is :running | :finished }

  // A closed circle is never missed, nor left out of the announcement.
  claim (result is :deadlock(_)) == has_circle(run.layouts[turn])
  claim every wafers: List<Size> {
    if is_circle(run.layouts[turn], wafers) {
      result is :deadlock(circles) and is_among(wafers, circles)
    }
  }

  // The lot is finished just when every wafer is unloaded.
  claim (result is :finished) == run.layouts[turn].is_finished()

  // A run is said to have no way to finish just when there's none.
  claim (result is :doomed | :deadlock(_)) == not can_finish(run.layouts[turn])

  layout = run.layouts[turn]
  proof only_forcing_dooms(run, turn)
  found = find_circles(layout)
  if not found.is_empty() {
    // So this turn follows a forced move.
    proof circle_rules_out_finishing(layout, found[0].wafers)
    return :deadlock(found)
  }

  if layout.count_at(:unload_port) == layout.wafer_count() { return :finished }
  if run.follows_forcing(turn) { :doomed } else { :running }
}
