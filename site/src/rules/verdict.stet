// What the look-ahead says of each move that's wanted: allowed, refused, or held up by a wafer.
import ./finishing { can_finish, finishes }
import ./layout { Hop, Layout }
import ./memory { Memory }
import ./queue { is_wanted, queue }
import ./run { Run }
import ./tool { Place }
import ./trial { look_ahead_with }

pub type Verdict = allowed(order: List<Hop>) | refused | occupied(occupant: Size)

// A move that some wafer wants at a turn. `start` is the soonest that it could begin.
pub data Candidate { key hop: Hop, from: Place, start: Int, verdict: Verdict }

pub fn Candidate.has_room(self) -> Bool { @verdict is not :occupied(_) }

internal spec fn is_allowed(layout: Layout, hop: Hop) -> Bool {
  layout.can_move(hop) and can_finish(layout.after(hop))
}

internal spec fn is_refused(layout: Layout, hop: Hop) -> Bool {
  layout.can_move(hop) and not can_finish(layout.after(hop))
}

// Only one of these can be true of a move.
spec fn is_right_verdict(layout: Layout, hop: Hop, verdict: Verdict) -> Bool {
  match verdict {
    :allowed(order) => layout.can_move(hop) and finishes(layout.after(hop), order)
    :refused => is_refused(layout, hop)
    :occupied(other) =>
      other != hop.wafer and layout.is_inside(other) and layout.place(other) == hop.to
  }
}

// Every move that's wanted at this turn, in the order that the robot considers them.
pub fn candidates(run: Run, turn: Size) -> List<Candidate> {
  spec now = run.layouts[turn]
  claim every hop: Hop {
    is_wanted(now, hop) == any it in result { it.hop == hop }
  }

  claim every it in result { is_right_verdict(now, it.hop, it.verdict) }
  claim every it in result {
    it.from == now.place(it.hop.wafer) and it.start == run.earliest_start(turn, it.hop.wafer)
  }

  layout = run.layouts[turn]
  var memory = Memory(layout)
  judge_queue(run, turn, edit memory).map(it => Candidate {
    hop: it.hop,
    from: layout.place(it.hop.wafer),
    start: run.earliest_start(turn, it.hop.wafer),
    verdict: it.verdict,
  })
}

// The moves that are refused, at each turn.
pub fn refusals(run: Run) -> List<List<Hop>> {
  claim result.size == run.layouts.size
  claim every turn, refused in result {
    every hop: Hop { refused.has(hop) == is_refused(run.layouts[turn], hop) }
  }

  var memory = Memory(run.layouts[0])
  List.filled_by(run.layouts.size, turn => refused_at(run, turn, edit memory))
}

fn refused_at(run: Run, turn: Size, edit memory: Memory) -> List<Hop> {
  proved require memory.is_for(run.layouts[0])
  claim memory.is_for(run.layouts[0])
  claim every hop: Hop { result.has(hop) == is_refused(run.layouts[turn], hop) }

  judge_queue(run, turn, edit memory).filter(it => it.verdict == :refused).map(it => it.hop)
}

type Judged { hop: Hop, verdict: Verdict }

// Each move in the queue, with its verdict.
fn judge_queue(run: Run, turn: Size, edit memory: Memory) -> List<Judged> {
  proved require memory.is_for(run.layouts[0])
  claim memory.is_for(run.layouts[0])
  claim every hop: Hop {
    is_wanted(run.layouts[turn], hop) == any it in result { it.hop == hop }
  }

  claim every it in result { is_right_verdict(run.layouts[turn], it.hop, it.verdict) }
  claim every it in result {
    (it.verdict == :refused) == is_refused(run.layouts[turn], it.hop)
  }

  layout = run.layouts[turn]
  hops = queue(run, turn)
  var judged = List<Judged>()
  for at, hop in hops {
    invariant judged.map(it => it.hop) == hops[..at]

    judged.push(Judged { hop, verdict: judge(layout, hop, edit memory) })
  }

  judged
}

fn judge(layout: Layout, hop: Hop, edit memory: Memory) -> Verdict {
  proved require memory.is_for(layout)
  claim memory.is_for(layout)
  claim is_right_verdict(layout, hop, result)

  if layout.blocker(hop) is some(occupant) { return :occupied(occupant) }
  if look_ahead_with(layout, hop, edit memory, keeps_steps: false).order is some(order) {
    :allowed(order)
  } else {
    :refused
  }
}
