// Small pieces that name a wafer in the same way all over the page.
import ../names { drawn_place_name }
import ../rules/layout { Layout }
import ../session
import ../words

pub view WaferChip(wafer: Size) {
  <span class="wafer-chip recipe-{session.tool.lot[wafer]}">{words.wafer_name(wafer)}</span>
}

// A wafer's whole recipe, with the step that it's at marked, and the chamber that it's in.
pub view Route(layout: Layout, wafer: Size) {
  recipe = session.tool.recipe_of(wafer)

  <ol class="route" aria-label="{words.wafer_name(wafer)} follows {recipe.name}">
    for at, step in recipe.steps key at {
      is_current = at + 1 == layout.stages[wafer]
      <li
        class.past={at + 1 < layout.stages[wafer]}
        aria-current={if is_current { "step" } else { "false" }}
      >
        for choice, chamber in step.chambers() key choice {
          is_here = is_current and layout.place(wafer) == :chamber(chamber)
          if choice > 0 { " or " }
          <span aria-current={if is_here { "location" } else { none }}>
            {drawn_place_name(session.tool, :chamber(chamber))}
          </span>
        }
      </li>
    }
  </ol>
}
