// Small tools and layouts for the tests of the rules.
import ./layout { Layout }
import ./tool { Recipe, Step, Tool }

// A tool with a wafer for each route, where "ABA" visits chambers A, B and A again. Every step
// takes 10 seconds, and every transfer 2.
pub fn tool_of(routes: [Str]) -> Tool {
  Tool {
    name: "Sample",
    chambers: ["A", "B", "C", "D", "E", "F"],
    recipes: routes.map(route => Recipe {
      name: route,
      steps: route.bytes.map(letter => Step { chamber: letter - 'A', seconds: 10 }),
    }),
    lot: List.filled_by(routes.size, wafer => wafer),
    transfer_seconds: 2,
  }
}

pub fn layout_of(routes: [Str], moved: [Size]) -> Layout {
  var layout = Layout(tool_of(routes))
  for wafer in moved { layout = layout.after(wafer) }
  layout
}
