// Which moves are wanted at a turn, and the order in which the robot considers them.
import ./layout { Hop, Layout }
import ./run { Run }

// A wafer wants to move if it's inside, or is the first of those in the load port.
spec fn wants_move(layout: Layout, wafer: Size) -> Bool {
  layout.is_inside(wafer)
    or (wafer < layout.wafer_count()
      and layout.stages[wafer] == 0
      and every earlier in 0..wafer { layout.stages[earlier] > 0 })
}

// Each chamber of its next step is a separate move.
internal spec fn is_wanted(layout: Layout, hop: Hop) -> Bool {
  wants_move(layout, hop.wafer) and layout.next_places(hop.wafer).has(hop.to)
}

// The moves of the wafers inside, and of the next one in the load port.
internal fn queue(run: Run, turn: Size) -> List<Hop> {
  require turn <= run.moves.size
  claim every hop: Hop { result.has(hop) == is_wanted(run.layouts[turn], hop) }
  claim is_in_order(run, turn, result)

  layout = run.layouts[turn]
  var wafers = layout.wafers_inside()
  if layout.stages.find(0) is some(next_to_load) { wafers.push(next_to_load) }
  layout.hops_of(wafers).sorted_by(hop => rank(run, turn, hop))
}

// A tie goes to the wafer that's earlier in the lot, so that the tool is drained before it's fed,
// and then to the chamber that its step lists first.
fn rank(run: Run, turn: Size, hop: Hop) -> (Int, Size, Size) {
  preference = run.layouts[turn].next_places(hop.wafer).find(hop.to) else panic("it isn't listed")
  (run.earliest_start(turn, hop.wafer), hop.wafer, preference)
}

internal spec fn is_in_order(run: Run, turn: Size, hops: [Hop]) -> Bool {
  every later in 0..hops.size {
    every earlier in 0..later {
      rank(run, turn, hops[earlier]) <= rank(run, turn, hops[later])
    }
  }
}
