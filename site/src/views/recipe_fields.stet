// One recipe's part of the editor.
import icons { Icon }
import extra/sortable { Sortable }
import ../draft { Draft, DraftChamber, DraftRecipe }
import ../rules/tool { max_steps }

pub view RecipeFields(edit edited: Draft, at: Size) {
  recipe = @edited.recipes[at]

  <div class="recipe recipe-{at}">
    <div class="row">
      <input
        class="recipe-name"
        aria-label="Name of recipe {at + 1}"
        value={edit @edited.recipes[at].name}
      />
      <button
        type="button"
        class="small"
        aria-label="Add a step to {recipe.name}"
        disabled={recipe.steps.size == max_steps}
        on.click={@edited.add_step(at)}
      >
        <Icon name={icons.plus}/>"Add a step"
      </button>
      <small class="muted">"{recipe.steps.size} of up to {max_steps}"</small>
      <RemoveButton
        class="end"
        subject="recipe {at + 1}"
        disabled={@edited.recipes.size == 1}
        on.click={@edited.remove_recipe(recipe.id)}
      />
    </div>
    <Sortable
      class="tiles"
      items={recipe.steps}
      id={step => step.id}
      name={step => "Step of {step.seconds} s"}
      label="Steps of {recipe.name}"
      flow={:across}
      by_handle_only
      on.move={value.apply(edit @edited.recipes[at].steps, step => step.id)}
    >
      view row(step) {
        <StepFields recipe={edit @edited.recipes[at]} id={step.id} chambers={@edited.chambers}/>
      }
    </Sortable>
  </div>
}

view StepFields(edit recipe: DraftRecipe, id: Int, chambers: [DraftChamber]) {
  at = @recipe.steps.find_where(step => step.id == id) else return
  subject = "step {at + 1} of {@recipe.name}"

  <select aria-label="Chamber for {subject}" value={edit @recipe.steps[at].chamber_id}>
    for chamber in chambers { <option value="{chamber.id}">{chamber.name}</option> }
  </select>
  <input
    class="seconds"
    aria-label="Seconds for {subject}"
    inputmode="numeric"
    value={edit @recipe.steps[at].seconds}
  />
  <span class="muted">"s"</span>
  <RemoveButton subject={subject} on.click={@recipe.steps.retain(step => step.id != id)}/>
}

pub view RemoveButton(subject: Str, ...button) {
  <button type="button" class="icon ghost small" aria-label="Remove {subject}" ...>
    <Icon name={icons.x}/>
  </button>
}
