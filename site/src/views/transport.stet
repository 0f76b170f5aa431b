// The controls that move through the run.
import icons { Icon }
import ../session

pub view Transport() {
  <div class="transport row">
    <button
      class="icon ghost"
      aria-label="Rewind to the start"
      disabled={session.turn == 0}
      on.click={session.go_to(0)}
    >
      <Icon name={icons.skip_back}/>
    </button>
    <button disabled={session.turn == 0} on.click={session.go_to(session.turn - 1)}>
      <Icon name={icons.chevron_left}/>"Back"
    </button>
    <button disabled={session.is_at_end} on.click={session.go_to(session.turn + 1)}>
      "Step"<Icon name={icons.chevron_right}/>
    </button>
    <button disabled={session.next_refusal is none} on.click={session.go_to_next_refusal()}>
      "Next refusal"<Icon name={icons.chevrons_right}/>
    </button>
    <input
      type="range"
      aria-label="Moves made"
      min="0"
      max={session.run.moves.size}
      value={session.turn}
      on.input={session.go_to(value)}
    />
  </div>
}
