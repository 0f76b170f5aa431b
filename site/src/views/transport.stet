// The controls that move through the run.
import icons { Icon }
import ../session

pub view Transport() {
  <div class="transport row">
    <button
      class="icon ghost"
      aria-label="Rewind to the start"
      disabled={session.is_at_start}
      on.click={session.go_to(0)}
    >
      <Icon name={icons.skip_back}/>
    </button>
    <button disabled={session.is_at_start} on.click={session.step_back()}>
      <Icon name={icons.chevron_left}/>"Back"
    </button>
    <button class="primary play" disabled={session.is_at_end} on.click={session.play_or_pause()}>
      if session.is_playing {
        <Icon name={icons.pause}/>"Pause"
      } else {
        <Icon name={icons.play}/>"Play"
      }
    </button>
    <button disabled={session.is_at_end} on.click={session.step()}>
      "Step"<Icon name={icons.chevron_right}/>
    </button>
    <button disabled={session.next_refusal is none} on.click={session.go_to_next_refusal()}>
      "Next refusal"<Icon name={icons.chevrons_right}/>
    </button>
    <div class="segmented end" role="group" aria-label="Speed">
      for speed in session.Speed.all {
        <button aria-pressed={speed == session.speed} on.click={session.set_speed(speed)}>
          {speed.label}
        </button>
      }
    </div>
    <input
      type="range"
      aria-label="Moves made"
      min="0"
      max={session.run.moves.size}
      value={session.turn}
      on.input={session.go_to(value)}
    />
  </div>
}
