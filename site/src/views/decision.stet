// The moves that are wanted at this turn, and what the look-ahead says of each.
import icons { Icon }
import ../names { drawn_place_name }
import ../rules/layout { Hop }
import ../rules/verdict { Candidate }
import ../session
import ../words { seconds, wafer_name }
import ./chips { Route, WaferChip }
import ./finish { Finish }
import ./tool_panel { reveal_tool }
import ./waiting_circle { WaitingCircle }

pub view Decision() {
  <Situation/>
  if session.outlook == :finished { <Finish/> } else { <Candidates/> }
}

view Candidates() {
  <ul class="candidates">
    for wafer in wafers_wanting() {
      <WaferCard wafer={wafer} moves={session.candidates.filter(it => it.hop.wafer == wafer)}/>
    }
  </ul>
}

// Those that there's room for come first, since the choice is among their moves.
fn wafers_wanting() -> List<Size> {
  var wafers = List<Size>()
  for candidate in session.candidates.sorted_by(it => not it.has_room()) {
    if not wafers.has(candidate.hop.wafer) { wafers.push(candidate.hop.wafer) }
  }

  wafers
}

view Situation() {
  <header
    class="situation"
    class.trouble={session.outlook is :doomed | :deadlock(_)}
    aria-live="polite"
  >
    match session.outlook {
      :running => {
        <h2>"Choosing move {session.turn + 1}"</h2>
        <p class="muted">"The robot takes the soonest move that has a finishing order."</p>
      }
      :finished => {
        <h2>"The lot is finished"</h2>
        <p class="muted">"Every wafer reached the unload port, in {seconds(session.seconds)}."</p>
      }
      :doomed => {
        <h2>"No way to finish"</h2>
        <p>
          "No circle has closed yet, but the robot refuses every move from here. Force them to see why."
        </p>
        <div class="row">
          <button class="danger" on.click={session.keep_forcing()}>
            <Icon name={icons.zap}/>"Keep forcing"
          </button>
          <TakeBack/>
        </div>
      }
      :deadlock(circles) => {
        <h2>"Deadlock"</h2>
        if circles.any(circle => circle.has_choice()) {
          <p>
            "Each of these wafers needs a chamber that another of them holds, whichever it chooses. None will ever move."
          </p>
        } else {
          <p>"Each of these wafers waits for the next, so none will ever move."</p>
        }
        for circle in circles key circle.wafers[0] { <WaitingCircle circle={circle}/> }
        <div class="row"><TakeBack/></div>
      }
    }
  </header>
}

view TakeBack() {
  turn = session.first_forced else return

  <button on.click={session.take_back_forcing()}>
    <Icon name={icons.undo_2}/>"Take back move {turn + 1}"
  </button>
}

fn is_next(candidate: Candidate) -> Bool {
  session.next_move.map(move => move.hop()) == candidate.hop
}

// `moves` has one for each chamber that the wafer's next step lists.
view WaferCard(wafer: Size, moves: [Candidate]) {
  first = moves.first() else return
  from = drawn_place_name(session.tool, first.from)
  with_room = moves.filter(it => it.has_room())

  // A card takes the color of its next move, and is otherwise red if it has only refusals to offer.
  is_refused = if moves.first_where(it => is_next(it)) is some(next) {
    next.verdict == :refused
  } else {
    with_room.size > 0 and with_room.all(it => it.verdict == :refused)
  }

  <li class="candidate" class.next={moves.any(it => is_next(it))} class.refused={is_refused}>
    <WaferChip wafer={wafer}/>
    <div class="row">
      <h3>"{from} → {words.any_of(session.tool, moves.map(it => it.hop.to))}"</h3>
      if with_room.size > 0 { <small class="muted">"at {seconds(first.start)}"</small> }
      if moves.size == 1 { <Badge candidate={first}/> }
    </div>
    <Route layout={session.layout} wafer={wafer}/>
    if moves.size == 1 {
      <Details candidate={first}/>
    } else {
      for candidate in moves {
        <div class="choice">
          <div class="row">
            <h4>{drawn_place_name(session.tool, candidate.hop.to)}</h4>
            <Badge candidate={candidate}/>
          </div>
          <Details candidate={candidate}/>
        </div>
      }
    }
  </li>
}

view Badge(candidate: Candidate) {
  match candidate.verdict {
    :allowed(_) => <span class="badge success end">
      if is_next(candidate) { "Next move" } else { "Allowed" }
    </span>
    :refused => <span class="badge danger end">
      if is_next(candidate) { "Forced" } else { "Refused" }
    </span>
    :occupied(_) => <span class="badge end">"Chamber full"</span>
  }
}

view Details(candidate: Candidate) {
  Hop { wafer, to } = candidate.hop
  chamber = if session.layout.has_choice(wafer) {
    " for {drawn_place_name(session.tool, to)}"
  } else {
    ""
  }

  <p class="reason">{reason(candidate)}</p>
  if candidate.has_room() {
    <div class="row">
      <button
        class="small"
        on.click={
          session.show_trial(candidate.hop)
          reveal_tool()
        }
      >
        <Icon name={icons.route}/>"See {wafer_name(wafer)}’s trial{chamber}"
      </button>
      if not is_next(candidate) { <Overrule candidate={candidate}/> }
    </div>
  }
}

view Overrule(candidate: Candidate) {
  is_refused = candidate.verdict == :refused
  name = words.hop_name(session.tool, session.layout, candidate.hop)

  <button
    class="small"
    class.danger={is_refused}
    on.click={
      session.overrule(candidate.hop)
      reveal_tool()
    }
  >
    if is_refused { <Icon name={icons.zap}/>"Force {name}" } else { "Move {name} instead" }
  </button>
}

fn reason(candidate: Candidate) -> Text {
  match candidate.verdict {
    :allowed(order) => words.finishing_order(order)
    :refused => "There’s room, but then no order finishes every wafer."
    :occupied(occupant) =>
      "{drawn_place_name(session.tool, candidate.hop.to)} is holding {wafer_name(occupant)}."
  }
}
