// Small tools and layouts for the tests of the rules.
import random
import ./layout { Hop, Layout }
import ./tool { Recipe, Seconds, Step, Tool, max_steps, max_wafers }

// A tool with a wafer for each route, where "ABA" visits chambers A, B and A again, and "[AB]C"
// visits A or B, and then C. Every step takes 10 seconds, and every transfer 2.
pub fn tool_of(routes: [Str]) -> Tool {
  Tool {
    name: "Sample",
    chambers: ["A", "B", "C", "D", "E", "F"],
    recipes: routes.map(route => Recipe { name: route, steps: steps_of(route) }),
    lot: List.filled_by(routes.size, wafer => wafer),
    transfer_seconds: 2,
  }
}

// The same with names for the chambers, a time for each step, and transfers of 5 seconds.
pub fn named_tool(chambers: List<Text>, routes: [Str], times: [List<Seconds>]) -> Tool {
  var recipes = tool_of(routes).recipes
  for at, edit recipe in recipes {
    for number, edit step in recipe.steps { step.seconds = times[at][number] }
  }

  Tool { ..tool_of(routes), chambers, recipes, transfer_seconds: 5 }
}

fn steps_of(route: Str) -> List<Step> {
  var steps = List<Step>(), chambers = List<Size>(), is_in_brackets = false
  for letter in route.bytes {
    if letter is '[' | ']' { is_in_brackets = letter == '[' } else { chambers.push(letter - 'A') }
    if not is_in_brackets { steps.push(Step(replace(edit chambers, []), 10)) }
  }

  steps
}

pub fn hop_to(wafer: Size, letter: u8) -> Hop { Hop(wafer, :chamber(letter - 'A')) }

pub fn hop_out(wafer: Size) -> Hop { Hop(wafer, :unload_port) }

// Every move that there's room for, by wafer and then in the step's order.
pub fn possible_hops(layout: Layout) -> List<Hop> {
  var hops = List<Hop>()
  for wafer in 0..layout.wafer_count() {
    for to in layout.next_places(wafer) { hops.push(Hop(wafer, to)) }
  }

  hops.filter(hop => layout.can_move(hop))
}

pub fn first_hop(layout: Layout, wafer: Size) -> Hop {
  layout.first_move(wafer) else panic("the wafer can't move")
}

// Each wafer that's moved goes to the first of its next places that has room.
pub fn layout_of(routes: [Str], moved: [Size]) -> Layout {
  var layout = Layout(tool_of(routes))
  for wafer in moved { layout = layout.after(first_hop(layout, wafer)) }
  layout
}

// Generated tests have only four chambers, so that the wafers often get in each other's way.
pub type Letter = u8 where 'A' <= it <= 'D'
pub type Route = List<Letter> where 1 <= it.size <= 5
pub type Routes = [Route; 4]

pub fn generated_tool(routes: Routes) -> Tool {
  names = routes.map(route => route.map(letter => "{Char(letter)}").join(""))
  tool_of(names.map(name => name[..]))
}

// A step of a route, among the first few chambers. Half of them have a choice.
pub fn random_step(edit rng: random.Rng, chamber_count: Size) -> Text {
  var letters = List.filled_by(chamber_count, at => "{Char('A' + u8(at))}")
  rng.shuffle(edit letters)
  "[{letters[..[1, 1, 2, 3][rng.below(4)]].join("")}]"
}

// The lot has a digit for each wafer's recipe.
pub fn with_lot(tool: Tool, digits: Str) -> Tool {
  Tool { ..tool, lot: digits.bytes.map(digit => Size(digit - '0')) }
}

pub fn six_chambers() -> List<Text> { ["A", "B", "C", "D", "E", "F"] }

// Each recipe has seven steps in its own bank of chambers, and then one in the other's.
pub fn two_banks() -> Tool {
  routes = ["[ABC]".repeat(7) + "[DEF]", "[DEF]".repeat(7) + "[ABC]"]
  times: List<Seconds> = List.filled(8, Seconds(20))
  tool = named_tool(six_chambers(), routes.map(route => route[..]), [times, times])
  recipes: List<Recipe> = [
    Recipe { ..tool.recipes[0], name: "P" },
    Recipe { ..tool.recipes[1], name: "Q" },
  ]
  with_lot(Tool { ..tool, name: "Two banks", recipes }, "01".repeat(12) + "0")
}

// Wafers wander among A to D, while two others have trapped each other in E and F.
pub fn wanderers() -> Tool {
  routed = named_tool(
    six_chambers(),
    [
      "[BCD][ABC][CDA][DAB][ABC][ABC][CDB][FE]",
      "[FE]E[FE]EEEEF",
      "F[FE][FCB]F[FAB][FEA][FE]E",
      "[FE][DAB]A[AD][AFD]E[BF][CBE]",
    ],
    [
      [48, 157, 104, 2453, 183, 1578, 114, 137],
      [47, 117, 58, 49, 93, 170, 154, 3148],
      [10, 10, 25, 10, 155, 180, 185, 87],
      [155, 41, 126, 150, 195, 6, 150, 75],
    ],
  )

  with_lot(Tool { ..routed, transfer_seconds: 2 }, "1311200012000120001200010")
}

// Two banks have one chamber between them, which both recipes use several times.
pub fn bottleneck() -> Tool {
  routed = named_tool(
    six_chambers(),
    ["[DE]F[DE]F[DE]F[ABC][DE]", "[ABC][ABC]F[ABC][ABC][ABC]F[DE]"],
    [[32, 1147, 98, 111, 99, 111, 77, 144], [2778, 76, 29, 85, 6, 19, 623, 114]],
  )

  with_lot(routed, "1101011010110101101011010")
}

// Six chambers are divided into banks, and each recipe does several steps in one bank before it
// goes on to another. One step in ten is odd, and lists any chambers.
pub fn random_banks(edit rng: random.Rng) -> Tool {
  divisions: List<Text> = ["ABC DEF", "ABC DEF", "AB CD EF", "ABC DE F", "ABC D E F", "ABC CDE EFA"]
  banks = divisions[rng.below(divisions.size)].words().list()
  var routes = List<Text>()
  for recipe in 0..2 + rng.below(3) {
    var route = "", bank = recipe % banks.size
    for at in 0..max_steps {
      if rng.below(if at == max_steps - 1 { 1 } else { 6 }) == 0 {
        bank = (bank + 1 + rng.below(banks.size - 1)) % banks.size
      }

      route.add(if rng.below(10) == 0 { random_step(edit rng, 6) } else { "[{banks[bank]}]" })
    }

    routes.push(route)
  }

  lot = List.filled_by(max_wafers, wafer => Size(wafer % routes.size))
  Tool { ..tool_of(routes.map(route => route[..])), lot }
}
