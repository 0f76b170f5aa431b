// One recipe's part of the editor.
import icons { Icon }
import extra/sortable { Sortable }
import ../draft { Draft, DraftChamber, DraftRecipe, DraftStep }
import ../rules/tool { max_choices, max_steps }

pub view RecipeFields(edit edited: Draft, at: Size) {
  recipe = @edited.recipes[at]

  <div class="recipe recipe-{at}">
    <div class="row">
      <input
        class="recipe-name"
        aria-label="Name of recipe {at + 1}"
        dir="auto"
        value={edit @edited.recipes[at].name}
      />
      <button
        type="button"
        class="small"
        aria-label="Add a step to {recipe.name}"
        disabled={recipe.steps.size == max_steps}
        on.click={@edited.add_step(at)}
      >
        <Icon name={icons.plus}/>"Add a step"
      </button>
      <small class="muted">"{recipe.steps.size} of up to {max_steps}"</small>
      <RemoveButton
        class="end"
        subject="recipe {at + 1}"
        disabled={@edited.recipes.size == 1}
        on.click={@edited.remove_recipe(recipe.id)}
      />
    </div>
    <Sortable
      class="tiles"
      items={recipe.steps}
      id={step => step.id}
      name={step => "Step of {step.seconds} s"}
      label="Steps of {recipe.name}"
      flow={:across}
      by_handle_only
      on.move={value.apply(edit @edited.recipes[at].steps, step => step.id)}
    >
      view row(step) {
        <StepFields recipe={edit @edited.recipes[at]} id={step.id} chambers={@edited.chambers}/>
      }
    </Sortable>
  </div>
}

view StepFields(edit recipe: DraftRecipe, id: Int, chambers: [DraftChamber]) {
  at = @recipe.steps.find_where(step => step.id == id) else return
  subject = "step {at + 1} of {@recipe.name}"

  <div class="fields">
    <Choices step={edit @recipe.steps[at]} subject={subject} chambers={chambers}/>
    <div class="time">
      <input
        class="seconds"
        aria-label="Seconds for {subject}"
        inputmode="numeric"
        value={edit @recipe.steps[at].seconds}
      />
      <span class="muted">"s"</span>
    </div>
  </div>
  <RemoveButton subject={subject} on.click={@recipe.steps.retain(step => step.id != id)}/>
}

const choice_names: [Str; max_choices] = ["Chamber", "Second chamber", "Third chamber"]

view Choices(edit step: DraftStep, subject: Str, chambers: [DraftChamber]) {
  spare = @step.spare_chamber(chambers)

  for at, chosen in @step.chamber_ids key at {
    label = "{choice_names[at]} for {subject}"
    <div class="choice">
      if at > 0 { <span class="muted">"or"</span> }
      <select aria-label={label} value={chosen} on.change={@step.choose(at, value)}>
        for chamber in chambers {
          <option value="{chamber.id}">{chamber.drawn_name()}</option>
        }
      </select>
      if @step.chamber_ids.size > 1 {
        <button
          type="button"
          class="icon ghost small"
          aria-label="Remove {choice_names[at].lower_ascii()} for {subject}"
          data-tip="Take this chamber off the step"
          on.click={_ = @step.chamber_ids.remove(at)}
        >
          <Icon name={icons.minus}/>
        </button>
      }
    </div>
  }
  <button
    type="button"
    class="ghost small"
    aria-label="Add a chamber to {subject}"
    data-tip="Let this step use another chamber"
    disabled={spare is none}
    on.click={@step.chamber_ids.push(spare else return)}
  >
    "or…"
  </button>
}

pub view RemoveButton(subject: Str, ...button) {
  <button type="button" class="icon ghost small" aria-label="Remove {subject}" ...>
    <Icon name={icons.x}/>
  </button>
}
