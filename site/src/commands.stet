// The keyboard's commands. The arrows move through a trial if one is open, and otherwise the run.
import widgets/shortcuts
import ./session

pub table Command | label: Str                          | keys: Str {
  step            | "Step forward"                      | "right"
  back            | "Step back"                         | "left"
  play            | "Play or pause"                     | "p"
  next_refusal    | "Go to the next refusal"            | "n"
  trial           | "See the trial of the soonest move" | "t"
  close_trial     | "Close the trial"                   | "escape"
}

pub fn all() -> List<shortcuts.Command<Command>> {
  Command.all.map(id => shortcuts.Command { id, label: id.label, keys: id.keys })
}

pub fn perform(command: Command) {
  is_in_trial = session.open_trial is not none
  match command {
    :step => if is_in_trial { session.move_in_trial(1) } else { session.step() }
    :back => if is_in_trial { session.move_in_trial(-1) } else { session.step_back() }
    :play => if not is_in_trial { session.play_or_pause() }
    :next_refusal => session.go_to_next_refusal()
    :trial => {
      soonest = session.candidates.first_where(it => it.has_room()) else return
      session.show_trial(soonest.hop)
    }
    :close_trial => session.close_trial()
  }
}
