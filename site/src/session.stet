// The run that's on the page, and the turn that it's being looked at from.
import ./opening
import ./picture/motion { Phase }
import ./rules/layout { Hop }
import ./rules/outlook { outlook_at }
import ./rules/planner
import ./rules/run { Run }
import ./rules/tool { Tool }
import ./rules/trial { Trial, look_ahead }
import ./rules/usage
import ./rules/verdict
import ./shelf

// The trial of a move at the current turn, and the step of it that's shown.
pub data OpenTrial { hop: Hop, trial: Trial, at: Size = 0 }

pub table Speed | label: Str | factor: F64 {
  ordinary      | "1×"       | 1.0
  quick         | "2×"       | 2.0
  rushed        | "6×"       | 6.0
}

pub var run = planner.plan(opening.first_tool)
pub live refusals = verdict.refusals(@run)
pub var turn: Size = first_refusal(@refusals)
pub var phase = Phase.resting
pub var open_trial: OpenTrial? = none
pub var speed = Speed.ordinary

// While the arm is being played, this is the turn at which it will stop.
var stop_at: Size? = none

pub live is_playing = @stop_at is not none
pub live tool = @run.tool
pub live saved_tool = shelf.tools.first_where(it => it == @tool)
pub live layout = @run.layouts[@turn]
pub live clock = motion.clock_at(@run, @turn, @phase)
pub live seconds = motion.whole_seconds(@clock)
pub live end_time = usage.end_time(@run)
pub live robot_end_time = usage.end_time(planner.plan(@tool))
pub live next_move = @run.moves.get(@turn)
pub live is_at_start = @turn == 0 and @phase == :resting
pub live is_at_end = @next_move is none
pub live outlook = outlook_at(@run, @turn)
pub live first_forced = @run.moves.find_where(move => move.permit == :forced)
pub live first_by_hand = @run.moves.find_where(move => move.is_by_hand)
pub live candidates = verdict.candidates(@run, @turn)

pub live next_refusal =
  @refusals[@turn + 1..].find_where(it => not it.is_empty()).map(gap => @turn + 1 + gap)

// A run opens at its first refusal, since that's what there is to see.
fn first_refusal(refused: [List<Hop>]) -> Size {
  refused.find_where(it => not it.is_empty()) else 0
}

pub fn open_tool(opened: Tool) {
  opening.begin(opened)
  @run = planner.plan(opened)
  go_to(first_refusal(@refusals))
}

// Opens what the open tool has been edited into, and keeps the moves by hand. `origins` has the
// position that each of its chambers had before.
pub fn open_edited(edited: Tool, origins: [Size?]) -> planner.Kept {
  opening.begin(edited)
  kept = planner.keep_moves(@run, edited, origins)
  @run = kept.run
  go_to(first_refusal(@refusals))
  kept
}

pub fn go_to(wanted: Int) {
  @turn = wanted.clamp(0, @run.moves.size)
  @phase = :resting
  @stop_at = none
  close_trial()
}

// Partway through a move, this goes back to its start.
pub fn step_back() {
  go_to(if @phase == :resting { @turn - 1 } else { @turn })
}

// Plays one move. If one is playing already, it's finished at once, so that no press is lost.
pub fn step() {
  if @is_playing { go_to(@turn + 1) }
  if not @is_at_end { @stop_at = @turn + 1 }
}

pub fn play_or_pause() {
  @stop_at = if @is_playing or @is_at_end { none } else { @run.moves.size }
}

pub fn set_speed(chosen: Speed) { @speed = chosen }

pub fn go_to_next_refusal() { go_to(@next_refusal else return) }

// Plays this move in place of the robot's, by force if the look-ahead refuses it.
pub fn overrule(hop: Hop) {
  go_to(@turn)
  planner.overrule(edit @run, @turn, hop)
  step()
}

pub fn keep_forcing() {
  planner.keep_forcing(edit @run)
  @stop_at = @run.moves.size
}

pub fn take_back_forcing() { replan_from(@first_forced else return) }

pub fn restore_plan() { replan_from(@first_by_hand else return) }

fn replan_from(earlier: Size) {
  go_to(earlier)
  planner.replan_from(edit @run, earlier)
}

pub fn show_trial(hop: Hop) {
  go_to(@turn)
  @open_trial = OpenTrial { hop, trial: look_ahead(@layout, hop) }
}

pub fn go_to_trial_step(wanted: Int) {
  if edit @open_trial is some(open) { open.at = wanted.clamp(0, open.trial.steps.size - 1) }
}

pub fn move_in_trial(steps: Int) { go_to_trial_step((@open_trial?.at else return) + steps) }

pub fn close_trial() { @open_trial = none }

task animate {
  run while @is_playing

  var last_frame = await Window.next_frame()
  loop {
    now = await Window.next_frame()

    // A hidden tab gets no frames, so the gap is limited.
    advance(min(now - last_frame, 100.0) / 1000.0 * @speed.factor)
    last_frame = now
  }
}

fn advance(elapsed: F64) {
  last_turn = @stop_at else return
  if @phase.after(@run, @turn, elapsed) is some(later) {
    @phase = later
  } else {
    go_to(@turn + 1)
    if @turn < last_turn { @stop_at = last_turn }
  }
}
