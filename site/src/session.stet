// The run that's on the page, and the turn that it's being looked at from.
import ./examples { Example }
import ./rules/planner
import ./rules/usage

pub var run = planner.plan(Example.two_products.tool())
pub var turn: Size = 0

pub live tool = @run.tool
pub live layout = @run.layouts[@turn]
pub live clock = usage.time_at(@run, @turn)
pub live is_at_end = @turn == @run.moves.size

pub fn go_to(wanted: Int) { @turn = wanted.clamp(0, @run.moves.size) }
