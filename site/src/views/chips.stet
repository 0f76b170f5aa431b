// Small pieces that name a wafer in the same way all over the page.
import ../rules/layout { Layout }
import ../session
import ../words

pub view WaferChip(wafer: Size) {
  <span class="wafer-chip recipe-{session.tool.lot[wafer]}">{words.wafer_name(wafer)}</span>
}

// A wafer's whole recipe, with the step that it's at marked.
pub view Route(layout: Layout, wafer: Size) {
  recipe = session.tool.recipe_of(wafer)

  <ol class="route" aria-label="{words.wafer_name(wafer)} follows {recipe.name}">
    for at, step in recipe.steps key at {
      <li
        class.past={at + 1 < layout.stages[wafer]}
        aria-current={if at + 1 == layout.stages[wafer] { "step" } else { "false" }}
      >
        <span>{session.tool.chambers[step.chamber]}</span>
      </li>
    }
  </ol>
}
