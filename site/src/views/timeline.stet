// The whole run against the clock, with a lane for the arm and one for each chamber.
import ../names { drawn_place_name }
import ../rules/usage { Stay }
import ../session
import ../words { seconds, seconds_or_more, wafer_name }

// A long run scrolls sideways before its moves get any narrower than this.
const least_pixels_a_move = 20
const pixels_of_past = 160.0

// The timeline doesn't scroll to a turn that was picked on it, which would move it under the
// pointer.
var clicked_turn: Size? = none

live least_width = session.run.moves.size * least_pixels_a_move
live stays = usage.stays(session.run)

pub view Timeline() {
  task keep_present_in_view {
    restart on session.turn

    if replace(edit @clicked_turn, none) == session.turn { return }
    left = F64(@least_width) * session.clock / F64(session.end_time) - pixels_of_past
    Window.scroll("timeline-frame", left.round().to_int() else 0, 0)
  }

  <section class="panel" aria-label="Timeline">
    <header class="row">
      <h2>"Timeline"</h2>
      <small class="muted">"Click anywhere to rewind or skip to that moment."</small>
      <span class="key recipe-0 end">"Working"</span>
      <span class="key blocked-key">"Blocked"</span>
      <span class="key refusal-key">"A move is refused"</span>
    </header>
    <div class="chart">
      <div class="lane-names">
        <div></div>
        <div class="muted">"Arm"</div>
        for chamber in 0..session.tool.chambers.size {
          <div>{drawn_place_name(session.tool, :chamber(chamber))}</div>
        }
      </div>
      <div id="timeline-frame" class="scroller"><Lanes/></div>
    </div>
  </section>
}

// The keyboard reaches the same turns by the slider and the move list.
view Lanes() {
  <div
    class="lanes"
    role="presentation"
    style.min-width="{@least_width}px"
    on.click={pick(turn_at(event.x / event.width))}
  >
    <div><RefusalMarks/></div>
    <div class="lane"><Transfers/></div>
    for chamber in 0..session.tool.chambers.size {
      <div class="lane" data-chamber={chamber}>
        for stay in @stays {
          if stay.chamber == chamber { <StayBars stay={stay}/> }
        }
      </div>
    }
    <div>
      for time in ticks(session.end_time) {
        <small class="tick muted" style.left="{percent(time)}%">{seconds(time)}</small>
      }
    </div>
    <div class="future" style.left="{100.0 * session.clock / F64(session.end_time)}%"></div>
  </div>
}

// Where marks overlap, the earliest is on top, and "Next refusal" goes on from it to the rest.
view RefusalMarks() {
  for turn, refused in session.refusals key turn {
    if refused.is_empty() { continue }
    names = refused.map(hop => words.hop_name(session.tool, session.run.layouts[turn], hop))
    label = "{names.join(", ")} refused at move {turn + 1}"
    <button
      class="plain refusal"
      aria-label={label}
      data-tip={label}
      style.left="{percent(usage.time_at(session.run, turn))}%"
      style.z-index={session.refusals.size - turn}
      on.click={
        event.stop_propagation()
        pick(turn)
      }
    ></button>
  }
}

view Transfers() {
  for turn, move in session.run.moves key turn {
    <div
      class="bar transfer recipe-{session.tool.lot[move.wafer]}"
      class.forced={move.permit == :forced}
      data-tip="Move {turn + 1}: {wafer_name(move.wafer)}, {words.transfer(session.tool, move.from, move.to)}"
      style.left="{percent(move.start)}%"
      style.width="{percent(move.arrival - move.start)}%"
    ></div>
  }
}

view StayBars(stay: Stay) {
  <div
    class="bar working recipe-{session.tool.lot[stay.wafer]}"
    data-tip="Working on {wafer_name(stay.wafer)} from {seconds(stay.arrival)} to {seconds(stay.done)}"
    style.left="{percent(stay.arrival)}%"
    style.width="{percent(stay.working())}%"
  >
    <span>{wafer_name(stay.wafer)}</span>
  </div>
  if stay.blocked() > 0 {
    <div
      class="bar hatched"
      data-tip="Blocked by {wafer_name(stay.wafer)} from {seconds(stay.done)} to {seconds_or_more(stay.left, stay.is_cut_short)}"
      style.left="{percent(stay.done)}%"
      style.width="{percent(stay.blocked())}%"
    ></div>
  }
}

fn pick(turn: Size) {
  @clicked_turn = turn
  session.go_to(turn)
}

fn turn_at(share: F64) -> Size {
  session.run.moves.count(move => F64(move.arrival) <= share * F64(session.end_time))
}

fn percent(time: Int) -> F64 { 100.0 * F64(time) / F64(session.end_time) }

// About ten round times. None is so near the end that its label would run over.
fn ticks(end: Int) -> List<Int> {
  var scale = 1
  loop {
    for gap in [scale, 2 * scale, 5 * scale] {
      if end <= 12 * gap {
        return List.filled_by(end * 19 / 20 / gap + 1, at => at * gap)
      }
    }

    scale *= 10
  }
}

expect ticks(250) == [0, 50, 100, 150, 200]
