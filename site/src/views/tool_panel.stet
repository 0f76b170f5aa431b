// The picture of the tool with its controls. It turns into a blueprint while a trial is open.
import ../names { drawn_recipe_name, drawn_tool_name }
import ../session
import ../words
import ./stage { Stage }
import ./transport { RunControls, TrialControls }

// A control that's far from the picture calls this, so that its effect is seen.
pub fn reveal_tool() { Window.scroll_into_view("tool") }

pub view ToolPanel() {
  <section
    id="tool"
    class="dark"
    class.blueprint={session.open_trial is not none}
    aria-label="The tool"
  >
    <header class="row">
      <h2>{drawn_tool_name(session.tool)}</h2>
      for at, recipe in session.tool.recipes key at {
        <span class="key recipe-{at}">{drawn_recipe_name(recipe)}</span>
      }
      <p class="readout end">
        if session.open_trial is some(open) {
          "Only imagined · step {open.at + 1} of {open.trial.steps.size}"
        } else {
          "{session.turn} of {session.run.moves.size} moves made · {words.seconds(session.seconds)}"
        }
      </p>
    </header>
    <Stage/>
    if session.open_trial is some(open) { <TrialControls open={open}/> } else { <RunControls/> }
  </section>
}
