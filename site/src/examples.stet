// Invented tools, each of which shows the look-ahead doing something different.
import ./rules/tool { Recipe, Seconds, Step, Tool }

pub table Example | title: Str      | lesson: Str {
  two_products    | "Two products"  | "Two recipes share five chambers, and one comes back to Etch."
  return_visit    | "Return visit"  | "The smallest trap: an empty chamber that a wafer needs again."
  head_on         | "Head-on"       | "Opposite routes, where all is lost before any circle has closed."
  roundabout      | "Roundabout"    | "Any two wafers get along, but a third would close the circle."
  passing_place   | "Passing place" | "An order is found only because one wafer can step aside."
  twin_etch       | "Twin etch"     | "A step can use either of two chambers, but both can be taken."
}

pub fn Example.tool(self) -> Tool {
  match self {
    :two_products => Tool {
      name: @title,
      chambers: ["Clean", "Etch", "Deposit", "Anneal", "Cool"],
      recipes: [
        recipe("Gate", [(0, 20), (1, 40), (2, 20), (1, 40), (4, 15)]),
        recipe("Contact", [(3, 25), (4, 35), (0, 15), (1, 30)]),
      ],
      lot: [0, 1, 0, 1, 1, 0],
      transfer_seconds: 5,
    }
    :return_visit => Tool {
      name: @title,
      chambers: ["Etch", "Rinse"],
      recipes: [recipe("Double etch", [(0, 30), (1, 20), (0, 10)])],
      lot: [0, 0, 0],
      transfer_seconds: 5,
    }
    :head_on => Tool {
      name: @title,
      chambers: ["Coat", "Bake", "Cool"],
      recipes: [
        recipe("Forward", [(0, 20), (1, 40), (2, 10)]),
        recipe("Rework", [(2, 15), (1, 25), (0, 30)]),
      ],
      lot: [0, 1, 0],
      transfer_seconds: 4,
    }
    :roundabout => Tool {
      name: @title,
      chambers: ["Etch", "Strip", "Clean"],
      recipes: [
        recipe("Via", [(0, 40), (1, 25)]),
        recipe("Mask", [(1, 35), (2, 20)]),
        recipe("Pad", [(2, 30), (0, 25)]),
      ],
      lot: [0, 1, 2, 0, 1, 2],
      transfer_seconds: 5,
    }
    :passing_place => Tool {
      name: @title,
      chambers: ["Degas", "Sputter", "Measure", "Anneal"],
      recipes: [
        recipe("Seed", [(0, 30), (1, 35), (3, 20)]),
        recipe("Cap", [(3, 25), (2, 15), (1, 30), (0, 15)]),
      ],
      lot: [0, 1, 1, 0, 0, 1],
      transfer_seconds: 5,
    }
    :twin_etch => Tool {
      name: @title,
      chambers: ["Etch A", "Etch B", "Rinse"],
      recipes: [
        Recipe { name: "Double etch", steps: [Step([0, 1], 30), Step([2], 20), Step([0, 1], 10)] },
      ],
      lot: [0, 0, 0],
      transfer_seconds: 5,
    }
  }
}

// Each step is a chamber's position and its time.
fn recipe(name: Str, steps: [(Size, Seconds)]) -> Recipe {
  Recipe { name, steps: steps.map(((chamber, seconds)) => Step { chamber, seconds }) }
}
