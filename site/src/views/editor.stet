// The form in which an engineer describes a tool.
import icons { Icon }
import router
import extra/sortable { Sortable }
import widgets/dialog
import widgets/toasts
import ../draft { Draft }
import ../names { unused_name }
import ../rules/tool { Tool, max_chambers, max_choices, max_recipes, max_wafers }
import ../saved_tools
import ../session
import ../shelf
import ../words
import ./recipe_fields { RecipeFields, RemoveButton }

// An example is edited as a copy, under a name of its own.
fn first_draft() -> Draft {
  Draft(session.saved_tool else Tool { ..session.tool, name: unused_name("My tool", shelf.names) })
}

pub view Editor(on.close) {
  // This doesn't follow the session, since Undo can open another tool behind the dialog.
  var original = session.saved_tool
  var untouched = first_draft()
  var edited = first_draft()
  var has_tried = false

  live is_changed = @edited != @untouched
  live other_names = saved_tools.names_taken(shelf.tools, @original)
  live problem = if @has_tried { @edited.problem(@other_names) } else { none }

  task guard_changes {
    run while @is_changed

    await router.ask_before_leaving("Discard your changes?")
  }

  fn save() {
    @has_tried = true
    saved = shelf.save(@edited, @original) catch _ { return }
    kept = session.open_edited(saved, @edited.chamber_origins())
    if kept.wanted > 0 { toasts.show("Moves kept: {kept.count} of {kept.wanted}.") }
    on.close()
  }

  action cancel() {
    skip if running

    if not @is_changed
        or await dialog.confirm(
          "Discard your changes?",
          accept: "Discard",
          decline: "Keep editing",
          is_destructive: true,
        ) {
      await on.close()
    }
  }

  <dialog.Dialog class="editor" aria-label="Describe the tool" on.close={cancel()}>
    <form on.submit={save()}>
      <h2>"Describe the tool"</h2>
      <div class="columns">
        <label>
          "Tool name"
          <input aria-label="Tool name" dir="auto" value={edit @edited.name}/>
          <small>"A new name saves a new tool."</small>
        </label>
        <label>
          "Seconds for a transfer"
          <input
            aria-label="Seconds for a transfer"
            inputmode="numeric"
            value={edit @edited.transfer_seconds}
          />
          <small>"From setting out for a wafer to putting it down."</small>
        </label>
      </div>
      <Chambers edited={edit @edited}/>
      <Recipes edited={edit @edited}/>
      <Lot edited={edit @edited}/>
      <footer>
        if @problem is some(message) { <p class="danger" role="alert">{message}</p> }
        <button type="button" on.click={cancel()}>"Cancel"</button>
        <button class="primary">"Save and plan"</button>
      </footer>
    </form>
  </dialog.Dialog>
}

view Chambers(edit edited: Draft) {
  <section>
    <h3>
      "Chambers "
      <small>"Up to {max_chambers}. Removing one removes any step that lists no other."</small>
    </h3>
    <div class="row">
      for at, chamber in @edited.chambers {
        <div class="input chamber">
          <input
            aria-label="Name of chamber {at + 1}"
            dir="auto"
            value={edit @edited.chambers[at].name}
          />
          <RemoveButton
            subject="chamber {at + 1}"
            disabled={@edited.chambers.size == 1}
            on.click={@edited.remove_chamber(chamber.id)}
          />
        </div>
      }
      <button
        type="button"
        disabled={@edited.chambers.size == max_chambers}
        on.click={@edited.add_chamber()}
      >
        <Icon name={icons.plus}/>"Add a chamber"
      </button>
    </div>
  </section>
}

view Recipes(edit edited: Draft) {
  <section>
    <h3>
      "Recipes "
      <small>
        "Up to {max_recipes}. Drag steps to reorder them. A chamber may come up again, and a step may list up to {max_choices}, in order of preference."
      </small>
    </h3>
    for at, recipe in @edited.recipes key recipe.id {
      <RecipeFields edited={edit @edited} at={at}/>
    }
    <div>
      <button
        type="button"
        disabled={@edited.recipes.size == max_recipes}
        on.click={@edited.add_recipe()}
      >
        <Icon name={icons.plus}/>"Add a recipe"
      </button>
    </div>
  </section>
}

view Lot(edit edited: Draft) {
  fn name_of(id: Int) -> Text {
    words.wafer_name(@edited.lot.find_where(it => it.id == id) else return "")
  }

  <section>
    <h3>
      "Lot "
      <small>"Up to {max_wafers} wafers, which enter in this order. Drag to reorder them."</small>
    </h3>
    <Sortable
      class="tiles"
      items={@edited.lot}
      id={wafer => wafer.id}
      name={wafer => name_of(wafer.id)}
      label="Lot"
      flow={:across}
      on.move={value.apply(edit @edited.lot, wafer => wafer.id)}
    >
      view row(wafer) {
        recipe = @edited.recipe_position(wafer.recipe_id)
        <span class="wafer-chip recipe-{recipe}">{name_of(wafer.id)}</span>
        <small>{@edited.recipes[recipe].drawn_name()}</small>
        <RemoveButton
          subject={name_of(wafer.id)}
          on.click={@edited.lot.retain(it => it.id != wafer.id)}
        />
      }
    </Sortable>
    <div class="row">
      for at, recipe in @edited.recipes {
        <button
          type="button"
          disabled={@edited.lot.size == max_wafers}
          on.click={@edited.add_wafer(recipe.id)}
        >
          <span class="key recipe-{at}"></span>"Add a wafer for {recipe.drawn_name()}"
        </button>
      }
    </div>
  </section>
}
