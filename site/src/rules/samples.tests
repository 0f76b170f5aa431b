// How the tests build tools and layouts. The tools with a full lot are in large_samples.tests.
import random
import ./layout { Hop, Layout }
import ./tool { Recipe, Seconds, Step, Tool }

pub const six_chambers: List<Text> = ["A", "B", "C", "D", "E", "F"]

// A tool with a wafer for each route, where "ABA" visits chambers A, B and A again, and "[AB]C"
// visits A or B, and then C. Every step takes 10 seconds, and every transfer 2.
pub fn tool_of(routes: [Text]) -> Tool {
  Tool {
    name: "Sample",
    chambers: six_chambers,
    recipes: routes.map(route => Recipe { name: route, steps: steps_of(route) }),
    lot: List.filled_by(routes.size, wafer => wafer),
    transfer_seconds: 2,
  }
}

// The same with names for the chambers, a time for each step, and transfers of 5 seconds.
pub fn named_tool(chambers: List<Text>, routes: [Text], times: [List<Seconds>]) -> Tool {
  var recipes = tool_of(routes).recipes
  for at, edit recipe in recipes {
    for number, edit step in recipe.steps { step.seconds = times[at][number] }
  }

  Tool { ..tool_of(routes), chambers, recipes, transfer_seconds: 5 }
}

// The lot has a digit for each wafer's recipe.
pub fn with_lot(tool: Tool, digits: Str) -> Tool {
  Tool { ..tool, lot: digits.bytes.map(digit => Size(digit - '0')) }
}

fn steps_of(route: Str) -> List<Step> {
  var steps = List<Step>(), chambers = List<Size>(), is_in_brackets = false
  for letter in route.bytes {
    if letter is '[' | ']' { is_in_brackets = letter == '[' } else { chambers.push(letter - 'A') }
    if not is_in_brackets { steps.push(Step(replace(edit chambers, []), 10)) }
  }

  steps
}

pub fn hop_to(wafer: Size, letter: u8) -> Hop { Hop(wafer, :chamber(letter - 'A')) }

pub fn hop_out(wafer: Size) -> Hop { Hop(wafer, :unload_port) }

// Every move that there's room for, by wafer and then in the step's order.
pub fn possible_hops(layout: Layout) -> List<Hop> {
  var hops = List<Hop>()
  for wafer in 0..layout.wafer_count() {
    for to in layout.next_places(wafer) { hops.push(Hop(wafer, to)) }
  }

  hops.filter(hop => layout.can_move(hop))
}

pub fn first_hop(layout: Layout, wafer: Size) -> Hop {
  layout.first_move(wafer) else panic("the wafer can't move")
}

// Each wafer that's moved goes to the first of its next places that has room.
pub fn layout_of(routes: [Text], moved: [Size]) -> Layout {
  var layout = Layout(tool_of(routes))
  for wafer in moved { layout = layout.after(first_hop(layout, wafer)) }
  layout
}

// Generated tests have only four chambers, so that the wafers often get in each other's way.
pub type Letter = u8 where 'A' <= it <= 'D'
pub type Route = List<Letter> where 1 <= it.size <= 5
pub type Routes = [Route; 4]

pub fn generated_tool(routes: Routes) -> Tool {
  tool_of(routes.map(route => route.map(letter => "{Char(letter)}").join("")))
}

// A step of a route, among the first few chambers. Half of them have a choice.
pub fn random_step(edit rng: random.Rng, chamber_count: Size) -> Text {
  var letters = List.filled_by(chamber_count, at => "{Char('A' + u8(at))}")
  rng.shuffle(edit letters)
  "[{letters[..[1, 1, 2, 3][rng.below(4)]].join("")}]"
}
