// How one move plays out on the screen: the wait for its wafer, and then the arm's transfer.
import ../rules/run { Move, Run }
import ../rules/usage
import ./geometry { Spot, mix, station_distance }

// Each number is the share of that phase that has passed.
pub type Phase = resting | waiting(F64) | transferring(F64)

// `reach` is the distance from the arm's shoulder to the center of its blade.
pub data Pose { angle: F64, reach: F64 }

const folded_reach = 78.0

// At ordinary speed, these are the real seconds that a transfer and the longest of waits take.
const transfer_length = 1.6
const longest_wait = 1.2
const tool_seconds_a_second = 25.0

// A transfer turns to the wafer, reaches and folds, swings round, and reaches and folds again.
const faces_source = 0.14
const picks_up = 0.3
const begins_swing = 0.46
const faces_target = 0.68
const sets_down = 0.84

// The phase after some more real seconds, or none if the move is over by then.
pub fn Phase.after(self, run: Run, turn: Size, elapsed: F64) -> Phase? {
  wait = F64(run.moves[turn].start - usage.time_at(run, turn))
  match self {
    :resting => if wait > 0.0 { :waiting(0.0) } else { :transferring(0.0) }
    :waiting(share) => {
      next = share + elapsed / min(wait / tool_seconds_a_second, longest_wait)
      if next < 1.0 { :waiting(next) } else { :transferring(0.0) }
    }
    :transferring(share) => {
      next = share + elapsed / transfer_length
      if next < 1.0 { :transferring(next) } else { none }
    }
  }
}

pub fn clock_at(run: Run, turn: Size, phase: Phase) -> F64 {
  now = F64(usage.time_at(run, turn))
  match phase {
    :resting => now
    :waiting(share) => mix(now, F64(run.moves[turn].start), share)
    :transferring(share) => mix(F64(run.moves[turn].start), F64(run.moves[turn].arrival), share)
  }
}

pub fn whole_seconds(clock: F64) -> Int {
  clock.floor().to_int() else panic("the clock isn't a number")
}

pub fn pose_at(run: Run, turn: Size, phase: Phase) -> Pose {
  parked = geometry.angle_of(run.tool, run.moves[..turn].last()?.to else :load_port)
  :transferring(share) = phase else return Pose { angle: parked, reach: folded_reach }

  source = nearest_turn(parked, geometry.angle_of(run.tool, run.moves[turn].from))
  target = nearest_turn(source, geometry.angle_of(run.tool, run.moves[turn].to))
  aimed = mix(parked, source, eased(share, 0.0, faces_source))
  fetching = eased(share, faces_source, picks_up) - eased(share, picks_up, begins_swing)
  placing = eased(share, faces_target, sets_down) - eased(share, sets_down, 1.0)
  Pose {
    angle: mix(aimed, target, eased(share, begins_swing, faces_target)),
    reach: mix(folded_reach, station_distance, fetching + placing),
  }
}

// Where the wafer that's being transferred is. In a port, it slides between its slot and the blade.
pub fn carried_spot(run: Run, turn: Size, share: F64) -> Spot {
  move = run.moves[turn]
  if share < picks_up {
    slot = geometry.spot_of(run.tool, run.layouts[turn], move.wafer)
    gate = Spot { center: geometry.center_of(run.tool, move.from) }
    return slot.toward(gate, eased(share, faces_source, picks_up))
  }

  if share >= sets_down {
    slot = geometry.spot_of(run.tool, run.layouts[turn + 1], move.wafer)
    gate = Spot { center: geometry.center_of(run.tool, move.to) }
    return gate.toward(slot, eased(share, sets_down, 1.0))
  }

  pose = pose_at(run, turn, :transferring(share))
  Spot { center: geometry.polar(pose.angle, pose.reach) }
}

// The angle that points the same way as `to`, and is the shortest turn from `from`.
fn nearest_turn(from: F64, to: F64) -> F64 { to - 360.0 * ((to - from) / 360.0).round() }

// Rises smoothly from 0 to 1 as `share` goes from `start` to `end`.
fn eased(share: F64, start: F64, end: F64) -> F64 {
  part = ((share - start) / (end - start)).clamp(0.0, 1.0)
  part * part * (3.0 - 2.0 * part)
}

expect nearest_turn(350.0, 10.0) == 370.0
