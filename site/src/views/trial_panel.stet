// One move's trial, step by step.
import icons { Icon }
import ../narration { narrate }
import ../rules/layout { Layout }
import ../session { OpenTrial }
import ../words
import ./chips { Route, WaferChip }

pub view TrialPanel(open: OpenTrial) {
  task keep_step_in_view {
    restart on open.at

    Window.reveal_row("trial-steps", "{open.at}")
  }

  supposed = open.trial.steps[0].layout
  transfer = words.transfer(session.tool, session.layout.place(open.hop.wafer), open.hop.to)

  <header class="row">
    <h2>"Trial of {words.wafer_name(open.hop.wafer)}: {transfer}"</h2>
    <button class="small end" on.click={session.close_trial()}>
      <Icon name={icons.x}/>"Close trial"
    </button>
  </header>
  <Wafers wafers={supposed.wafers_inside()} layout={open.trial.steps[open.at].layout}/>
  <ol id="trial-steps" aria-label="The trial’s steps">
    for at, step in open.trial.steps key at row_height 34 {
      <li class="trial-step" class.ahead={at > open.at}>
        <button
          class="plain"
          class.bad={step.event is :dead_end(_) | :exhausted}
          class.good={step.event is :found}
          aria-current={if at == open.at { "step" } else { "false" }}
          style.margin-left="{0.9 * F64(min(step.depth, 10))}rem"
          on.click={session.go_to_trial_step(at)}
        >
          {narrate(session.tool, open.trial, at)}
        </button>
      </li>
    }
  </ol>
}

view Wafers(wafers: [Size], layout: Layout) {
  <ul class="wafers" aria-label="The wafers that have to finish">
    for wafer in wafers {
      <li><WaferChip wafer={wafer}/><Route layout={layout} wafer={wafer}/></li>
    }
  </ul>
}
