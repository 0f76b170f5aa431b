// Small tools and layouts for the tests of the rules.
import ./layout { Layout }
import ./tool { Recipe, Step, Tool }

// A tool with a wafer for each route, where "ABA" visits chambers A, B and A again. Every step
// takes 10 seconds, and every transfer 2.
pub fn tool_of(routes: [Str]) -> Tool {
  Tool {
    name: "Sample",
    chambers: ["A", "B", "C", "D", "E", "F"],
    recipes: routes.map(route => Recipe {
      name: route,
      steps: route.bytes.map(letter => Step { chamber: letter - 'A', seconds: 10 }),
    }),
    lot: List.filled_by(routes.size, wafer => wafer),
    transfer_seconds: 2,
  }
}

pub fn layout_of(routes: [Str], moved: [Size]) -> Layout {
  var layout = Layout(tool_of(routes))
  for wafer in moved { layout = layout.after(wafer) }
  layout
}

// Generated tests have only four chambers, so that the wafers often get in each other's way.
pub type Letter = u8 where 'A' <= it <= 'D'
pub type Route = List<Letter> where 1 <= it.size <= 5
pub type Routes = [Route; 4]

pub fn generated_tool(routes: Routes) -> Tool {
  names = routes.map(route => route.map(letter => "{Char(letter)}").join(""))
  tool_of(names.map(name => name[..]))
}
