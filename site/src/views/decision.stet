// The moves that are wanted at this turn, and what the look-ahead says of each.
import ../rules/planner { Candidate }
import ../session
import ../words { place_name, seconds, wafer_name }
import ./chips { Route, WaferChip }

pub view Decision() {
  <header>
    if session.candidates.is_empty() {
      <h2>"The lot is finished"</h2>
      <p class="muted">"Every wafer reached the unload port, in {seconds(session.seconds)}."</p>
    } else {
      <h2>"Choosing move {session.turn + 1}"</h2>
      <p class="muted">"The robot takes the soonest move that has a finishing order."</p>
    }
  </header>
  <ul class="candidates">
    for candidate in session.candidates { <CandidateCard candidate={candidate}/> }
  </ul>
}

view CandidateCard(candidate: Candidate) {
  is_next = session.next_move?.wafer == candidate.wafer

  <li class="candidate" class.next={is_next} class.refused={candidate.verdict == :refused}>
    <WaferChip wafer={candidate.wafer}/>
    <div class="row">
      <h3>{words.transfer(session.tool, candidate.from, candidate.to)}</h3>
      if candidate.verdict is not :occupied(_) {
        <small class="muted">"at {seconds(candidate.start)}"</small>
      }
      match candidate.verdict {
        :allowed(_) => <span class="badge success end">
          if is_next { "Next move" } else { "Allowed" }
        </span>
        :refused => <span class="badge danger end">"Refused"</span>
        :occupied(_) => <span class="badge end">"Chamber full"</span>
      }
    </div>
    <Route layout={session.layout} wafer={candidate.wafer}/>
    <p class="reason">{reason(candidate)}</p>
  </li>
}

fn reason(candidate: Candidate) -> Text {
  target = place_name(session.tool, candidate.to)
  match candidate.verdict {
    :allowed(order) => words.finishing_order(order)
    :refused => "There’s room in {target}, but then no order finishes every wafer."
    :occupied(occupant) => "{target} is holding {wafer_name(occupant)}."
  }
}
