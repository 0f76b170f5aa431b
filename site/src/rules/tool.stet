// What an engineer describes: the chambers, the recipes and the lot of wafers to run.
import json { Json }

// The look-ahead is never cut short, and its work can grow very fast with these limits.
pub const max_chambers = 6
pub const max_recipes = 4
pub const max_steps = 8
pub const max_choices = 3

// A standard carrier has 25 slots.
pub const max_wafers = 25
pub const max_seconds = 3600

// A wafer is carried to each of its steps, and then to the unload port.
pub const max_moves = max_wafers * (max_steps + 1)

pub type Seconds = Int where 1 <= it <= max_seconds
pub type Place = load_port | chamber(Size) | unload_port

// `chamber` is the one that's preferred, and `alternatives` are the others that would do, in order.
pub data Step { chamber: Size, alternatives: List<Size> = [], seconds: Seconds }
  where alternatives.size < max_choices
    and not alternatives.has(chamber)
    and alternatives.all(one => alternatives.count(other => other == one) == 1)

pub data Recipe { name: Text, steps: List<Step> } where 1 <= steps.size <= max_steps

// Chambers, recipes and wafers are all known by their positions. `lot` has each wafer's recipe, in
// the order that the wafers leave the load port.
pub data Tool {
  name: Text,
  chambers: List<Text>,
  recipes: List<Recipe>,
  lot: List<Size>,
  transfer_seconds: Seconds,
}
  where 1 <= chambers.size <= max_chambers
    and 1 <= recipes.size <= max_recipes
    and 1 <= lot.size <= max_wafers
    and lot.all(recipe => recipe < recipes.size)
    and recipes.all(recipe => recipe.steps.all(step => step.chamber < chambers.size))
    and recipes.all(recipe => {
      recipe.steps.all(step => step.alternatives.all(it => it < chambers.size))
    })

pub Tool is Json

pub fn Step.new(chambers: [Size], seconds: Seconds) -> Step {
  Step { chamber: chambers[0], alternatives: chambers[1..], seconds }
}

// Every chamber that the step lists, in order of preference.
pub fn Step.chambers(self) -> List<Size> { [@chamber] + @alternatives }

pub fn Tool.recipe_of(self, wafer: Size) -> read Recipe { @recipes[@lot[wafer]] }

// For each of a wafer's moves, the places that it may be carried to: a step's chambers, and at last
// the unload port.
pub fn Recipe.route(self) -> List<List<Place>> {
  claim result.size == @steps.size + 1 and result[@steps.size] == [:unload_port]
  claim every at in 0..@steps.size { lists_step(result[at], @steps[at]) }

  var route = @steps.map(step => step.chambers().map(chamber => Place.chamber(chamber)))
  route.push([:unload_port])
  route
}

spec fn lists_step(places: [Place], step: Step) -> Bool {
  places.size == step.alternatives.size + 1
    and places[0] == :chamber(step.chamber)
    and every at in 1..places.size { places[at] == :chamber(step.alternatives[at - 1]) }
}
