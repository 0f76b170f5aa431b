// The moves that are wanted at this turn, and what the look-ahead says of each.
import icons { Icon }
import ../rules/planner { Candidate }
import ../session
import ../words { place_name, seconds, wafer_name }
import ./chips { Route, WaferChip }
import ./finish { Finish }
import ./tool_panel { reveal_tool }
import ./waiting_circle { WaitingCircle }

pub view Decision() {
  <Situation/>
  if session.outlook == :finished { <Finish/> } else { <Candidates/> }
}

view Candidates() {
  <ul class="candidates">
    // The moves that there's room for come first, since the choice is among those.
    for candidate in session.candidates.sorted_by(it => it.verdict is :occupied(_)) {
      <CandidateCard candidate={candidate}/>
    }
  </ul>
}

view Situation() {
  <header
    class="situation"
    class.trouble={session.outlook is :doomed | :deadlock(_)}
    aria-live="polite"
  >
    match session.outlook {
      :running => {
        <h2>"Choosing move {session.turn + 1}"</h2>
        <p class="muted">"The robot takes the soonest move that has a finishing order."</p>
      }
      :finished => {
        <h2>"The lot is finished"</h2>
        <p class="muted">"Every wafer reached the unload port, in {seconds(session.seconds)}."</p>
      }
      :doomed => {
        <h2>"No way to finish"</h2>
        <p>
          "No circle has closed yet, but the robot refuses every move from here. Force them to see why."
        </p>
        <div class="row">
          <button class="danger" on.click={session.keep_forcing()}>
            <Icon name={icons.zap}/>"Keep forcing"
          </button>
          <TakeBack/>
        </div>
      }
      :deadlock(circles) => {
        <h2>"Deadlock"</h2>
        if circles.any(circle => circle.has_choice()) {
          <p>
            "Each of these wafers needs a chamber that another of them holds, whichever it chooses. None will ever move."
          </p>
        } else {
          <p>"Each of these wafers waits for the next, so none will ever move."</p>
        }
        for circle in circles key circle.wafers[0] { <WaitingCircle circle={circle}/> }
        <div class="row"><TakeBack/></div>
      }
    }
  </header>
}

view TakeBack() {
  turn = session.first_forced else return

  <button on.click={session.take_back_forcing()}>
    <Icon name={icons.undo_2}/>"Take back move {turn + 1}"
  </button>
}

view CandidateCard(candidate: Candidate) {
  is_next = session.next_move.map(move => move.hop()) == candidate.hop
  can_move = candidate.verdict is not :occupied(_)

  <li class="candidate" class.next={is_next} class.refused={candidate.verdict == :refused}>
    <WaferChip wafer={candidate.hop.wafer}/>
    <div class="row">
      <h3>{words.transfer(session.tool, candidate.from, candidate.hop.to)}</h3>
      if can_move { <small class="muted">"at {seconds(candidate.start)}"</small> }
      match candidate.verdict {
        :allowed(_) => <span class="badge success end">
          if is_next { "Next move" } else { "Allowed" }
        </span>
        :refused => <span class="badge danger end">
          if is_next { "Forced" } else { "Refused" }
        </span>
        :occupied(_) => <span class="badge end">"Chamber full"</span>
      }
    </div>
    <Route layout={session.layout} wafer={candidate.hop.wafer}/>
    <p class="reason">{reason(candidate)}</p>
    if can_move {
      <div class="row">
        <button
          class="small"
          on.click={
            session.show_trial(candidate.hop)
            reveal_tool()
          }
        >
          <Icon name={icons.route}/>"See {wafer_name(candidate.hop.wafer)}’s trial"
        </button>
        if not is_next { <Overrule candidate={candidate}/> }
      </div>
    }
  </li>
}

view Overrule(candidate: Candidate) {
  is_refused = candidate.verdict == :refused

  <button
    class="small"
    class.danger={is_refused}
    on.click={
      session.overrule(candidate.hop)
      reveal_tool()
    }
  >
    if is_refused {
      <Icon name={icons.zap}/>"Force {wafer_name(candidate.hop.wafer)}"
    } else {
      "Move {wafer_name(candidate.hop.wafer)} instead"
    }
  </button>
}

fn reason(candidate: Candidate) -> Text {
  match candidate.verdict {
    :allowed(order) => words.finishing_order(order)
    :refused => "There’s room, but then no order finishes every wafer."
    :occupied(occupant) =>
      "{place_name(session.tool, candidate.hop.to)} is holding {wafer_name(occupant)}."
  }
}
