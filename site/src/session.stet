// The run that's on the page, and the turn that it's being looked at from.
import ./examples { Example }
import ./rules/planner
import ./rules/run { Run }
import ./rules/usage

pub var run = planner.plan(Example.two_products.tool())
pub var turn: Size = opening_turn(@run)

pub live tool = @run.tool
pub live layout = @run.layouts[@turn]
pub live clock = usage.time_at(@run, @turn)
pub live next_move = @run.moves.get(@turn)
pub live is_at_end = @next_move is none
pub live candidates = planner.candidates(@run, @turn)

// The wafers that are refused a move, at each turn.
pub live refusals = List.filled_by(@run.layouts.size, at => planner.refused_at(@run, at))

pub live next_refusal =
  @refusals[@turn + 1..].find_where(it => not it.is_empty()).map(gap => @turn + 1 + gap)

// A run opens at its first refusal, since that's what there is to see.
fn opening_turn(opened: Run) -> Size {
  for at in 0..opened.moves.size {
    if not planner.refused_at(opened, at).is_empty() { return at }
  }

  0
}

pub fn go_to(wanted: Int) { @turn = wanted.clamp(0, @run.moves.size) }

pub fn go_to_next_refusal() { go_to(@next_refusal else return) }
