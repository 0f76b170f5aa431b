// The controls that move through the run, or through a trial.
import icons { Icon }
import ../narration { narrate }
import ../session { OpenTrial }

pub view RunControls() {
  <div class="transport row">
    <input
      type="range"
      aria-label="Moves made"
      min="0"
      max={session.run.moves.size}
      value={session.turn}
      on.input={session.go_to(value)}
    />
    <button
      class="icon ghost"
      aria-label="Rewind to the start"
      data-tip="Rewind to the start"
      disabled={session.is_at_start}
      on.click={session.go_to(0)}
    >
      <Icon name={icons.skip_back}/>
    </button>
    <button disabled={session.is_at_start} on.click={session.step_back()}>
      <Icon name={icons.chevron_left}/>"Back"
    </button>
    <button class="primary play" disabled={session.is_at_end} on.click={session.play_or_pause()}>
      if session.is_playing {
        <Icon name={icons.pause}/>"Pause"
      } else {
        <Icon name={icons.play}/>"Play"
      }
    </button>
    <button disabled={session.is_at_end} on.click={session.step()}>
      "Step"<Icon name={icons.chevron_right}/>
    </button>
    <button disabled={session.next_refusal is none} on.click={session.go_to_next_refusal()}>
      "Next refusal"<Icon name={icons.chevrons_right}/>
    </button>
    <Speeds/>
  </div>
}

view Speeds() {
  <div class="segmented end" role="group" aria-label="Speed">
    for speed in session.Speed.all {
      <button aria-pressed={speed == session.speed} on.click={session.set_speed(speed)}>
        {speed.label}
      </button>
    }
  </div>
}

pub view TrialControls(open: OpenTrial) {
  last = open.trial.steps.size - 1

  <div class="transport row">
    <input
      type="range"
      aria-label="Trial step"
      min="0"
      max={last}
      value={open.at}
      on.input={session.go_to_trial_step(value)}
    />
    <button disabled={open.at == 0} on.click={session.move_in_trial(-1)}>
      <Icon name={icons.chevron_left}/>"Back"
    </button>
    <button
      class="primary"
      autofocus
      disabled={open.at == last}
      on.click={session.move_in_trial(1)}
    >
      "Step"<Icon name={icons.chevron_right}/>
    </button>
    <p class="caption" role="status">{narrate(session.tool, open.trial, open.at)}</p>
  </div>
}
