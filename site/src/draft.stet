// A tool while it's being edited. It may be half filled in, so numbers are kept as they were typed,
// and its parts refer to each other by ids, which survive a removal or a change of order.
import unicode
import ./names {
  drawn, has_name, is_blank_name, is_port_name, max_chamber_name, max_name, unused_name,
}
import ./rules/tool { Recipe, Seconds, Step, Tool, max_choices, max_seconds, max_wafers }

// `origin` is its position in the tool that's being edited, and is none for one that was added. The
// id can't say that, since a new chamber may be given that of a removed one.
pub data DraftChamber { key id: Int, name: Text, origin: Size? = none }

pub data DraftStep { key id: Int, chamber_ids: List<Int>, seconds: Text }
pub data DraftRecipe { key id: Int, name: Text, steps: List<DraftStep> }
pub data DraftWafer { key id: Int, recipe_id: Int }

pub data Draft {
  name: Text,
  transfer_seconds: Text,
  chambers: List<DraftChamber>,
  recipes: List<DraftRecipe>,
  lot: List<DraftWafer>,
}

pub data Problem { message: Text }

pub fn DraftChamber.drawn_name(self) -> Text { drawn(@name) }

pub fn DraftRecipe.drawn_name(self) -> Text { drawn(@name) }

pub fn Draft.new(tool: Tool) -> Draft {
  Draft {
    name: tool.name,
    transfer_seconds: "{tool.transfer_seconds}",
    chambers: List.filled_by(tool.chambers.size, id => DraftChamber {
      id,
      name: tool.chambers[id],
      origin: id,
    }),
    recipes: List.filled_by(tool.recipes.size, id => draft_recipe(id, tool.recipes[id])),
    lot: List.filled_by(tool.lot.size, id => DraftWafer { id, recipe_id: tool.lot[id] }),
  }
}

fn draft_recipe(id: Int, recipe: Recipe) -> DraftRecipe {
  var steps = List<DraftStep>()
  for at, step in recipe.steps {
    chamber_ids = step.chambers().map(chamber => Int(chamber))
    steps.push(DraftStep { id: at, chamber_ids, seconds: "{step.seconds}" })
  }

  DraftRecipe { id, name: recipe.name, steps }
}

fn unused_id(ids: [Int]) -> Int { (ids.max() else 0) + 1 }

pub fn Draft.add_chamber(edit self) {
  name = unused_name("Chamber", @chambers.map(it => it.name))
  @chambers.push(DraftChamber { id: unused_id(@chambers.map(it => it.id)), name })
}

// It comes off every step's list, and a step that's left with none goes too.
pub fn Draft.remove_chamber(edit self, id: Int) {
  @chambers.retain(chamber => chamber.id != id)
  for edit recipe in @recipes {
    for edit step in recipe.steps { step.chamber_ids.retain(it => it != id) }
    recipe.steps.retain(step => not step.chamber_ids.is_empty())
  }
}

// It starts with a step and a wafer, so that it takes part in the run.
pub fn Draft.add_recipe(edit self) {
  id = unused_id(@recipes.map(it => it.id))
  name = unused_name("Recipe", @recipes.map(it => it.name))
  @recipes.push(DraftRecipe { id, name, steps: [] })
  @add_step(@recipes.size - 1)
  if @lot.size < max_wafers { @add_wafer(id) }
}

// Its wafers go too.
pub fn Draft.remove_recipe(edit self, id: Int) {
  @recipes.retain(recipe => recipe.id != id)
  @lot.retain(wafer => wafer.recipe_id != id)
}

// A new step is in the chamber after the last one that the recipe lists.
pub fn Draft.add_step(edit self, recipe: Size) {
  listed = @recipes[recipe].steps.flat_map(step => step.chamber_ids)
  following = listed.last().map(id => @chamber_position(id) + 1) else 0
  chamber_id = @chambers[following % @chambers.size].id
  edit steps = @recipes[recipe].steps
  steps.push(DraftStep {
    id: unused_id(steps.map(it => it.id)),
    chamber_ids: [chamber_id],
    seconds: "30",
  })
}

// The chamber that a step would be given next, which is the first unlisted one after its last. It's
// none if the step can't have another.
pub fn DraftStep.spare_chamber(self, chambers: [DraftChamber]) -> Int? {
  if @chamber_ids.size == max_choices { return none }
  last = try chambers.find_where(chamber => @chamber_ids.last() == chamber.id)
  (chambers[last..] + chambers[..last]).first_where(it => not @chamber_ids.has(it.id))?.id
}

// If the step lists that chamber already, the two change places, so that none is listed twice.
pub fn DraftStep.choose(edit self, at: Size, chamber_id: Int) {
  if @chamber_ids.find(chamber_id) is some(other) {
    @chamber_ids.swap(at, other)
  } else {
    @chamber_ids[at] = chamber_id
  }
}

pub fn Draft.add_wafer(edit self, recipe_id: Int) {
  @lot.push(DraftWafer { id: unused_id(@lot.map(it => it.id)), recipe_id })
}

pub fn Draft.chamber_position(self, id: Int) -> Size {
  @chambers.find_where(chamber => chamber.id == id) else panic("a step outlived its chamber")
}

pub fn Draft.chamber_origins(self) -> List<Size?> { @chambers.map(chamber => chamber.origin) }

pub fn Draft.recipe_position(self, id: Int) -> Size {
  @recipes.find_where(recipe => recipe.id == id) else panic("a wafer outlived its recipe")
}

// Fails with the first Problem, going down the form. `other_tools` has the names that are taken.
pub fn Draft.to_tool(self, other_tools: [Text]) -> Tool {
  name = read_name(@name, "tool", max_name, other_tools)
  transfer_seconds = read_seconds(@transfer_seconds, "A transfer")
  var chambers = List<Text>(), recipes = List<Recipe>()
  for chamber in @chambers { chambers.push(read_chamber_name(chamber.name, chambers)) }

  for recipe in @recipes {
    recipes.push(@read_recipe(recipe, recipes.map(it => it.name)))
  }

  if @lot.is_empty() {
    fail Problem { message: "The lot needs at least one wafer." }
  }

  lot = @lot.map(wafer => @recipe_position(wafer.recipe_id))
  Tool { name, chambers, recipes, lot, transfer_seconds }
}

pub fn Draft.problem(self, other_tools: [Text]) -> Text? {
  _ = @to_tool(other_tools) catch problem { return problem.message }
  none
}

fn Draft.read_recipe(self, recipe: DraftRecipe, taken: [Text]) -> Recipe {
  name = read_name(recipe.name, "recipe", max_name, taken)
  if recipe.steps.is_empty() {
    fail Problem { message: "{drawn(name)} needs at least one step." }
  }

  var steps = List<Step>()
  for at, step in recipe.steps {
    seconds = read_seconds(step.seconds, "Step {at + 1} of {drawn(name)}")
    steps.push(Step(step.chamber_ids.map(id => @chamber_position(id)), seconds))
  }

  Recipe { name, steps }
}

// The move list knows a place only by its name.
fn read_chamber_name(typed: Str, taken: [Text]) -> Text {
  name = read_name(typed, "chamber", max_chamber_name, taken)
  if is_port_name(name) {
    fail Problem {
      message: "Every tool has a port called “{drawn(name)}”, so a chamber needs another name.",
    }
  }

  name
}

fn read_name(typed: Str, kind: Str, limit: Int, taken: [Text]) -> Text {
  name = unicode.trim(typed)
  if is_blank_name(name) { fail Problem { message: "Every {kind} needs a name." } }
  if name.char_count() > limit {
    fail Problem {
      message: "“{drawn(name)}” is too long. A {kind}’s name can have {limit} characters.",
    }
  }

  if has_name(taken, name) {
    fail Problem { message: "There’s already a {kind} called “{drawn(name)}”." }
  }

  name
}

fn read_seconds(typed: Str, subject: Str) -> Seconds {
  if typed.trim().to_int() is some(number) and Seconds.of(number) is some(seconds) {
    return seconds
  }

  fail Problem {
    message: "{subject} has to take a whole number of seconds, from 1 to {max_seconds}.",
  }
}
