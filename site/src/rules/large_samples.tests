// Tools with six chambers and a full lot of 25 wafers, which give the look-ahead the most work.
import random
import ./samples { named_tool, random_step, six_chambers, tool_of, with_lot }
import ./tool { Recipe, Seconds, Tool, max_steps, max_wafers }

// No step has a choice, and the four recipes keep crossing each other's paths.
pub fn tangled() -> Tool {
  with_lot(tool_of(["EEBDADDF", "CBDEBEEF", "AACCCECD", "FFDAFAEB"]), "0123".repeat(6) + "0")
}

// Another tangle with no choices, whose times and lot are irregular too.
pub fn irregular_tangle() -> Tool {
  routed = named_tool(
    six_chambers,
    ["DDDDDDBF", "EBCCBCAE", "AFBFACEE", "CAECAFDB"],
    [
      [174, 109, 21, 130, 69, 4, 19, 10],
      [19, 38, 52, 40, 4, 175, 102, 96],
      [44, 189, 140, 60, 44, 21, 49, 85],
      [72, 151, 43, 40, 14, 194, 34, 146],
    ],
  )

  with_lot(Tool { ..routed, transfer_seconds: 2 }, "2323012301000000002301000")
}

// The one recipe goes back and forth between two banks of three chambers.
pub fn alternating_banks() -> Tool {
  routed = named_tool(
    ["P1", "P2", "P3", "Q1", "Q2", "Q3"],
    ["[ABC][DEF]".repeat(4)],
    [[90, 60, 90, 60, 90, 60, 90, 60]],
  )

  with_lot(routed, "0".repeat(max_wafers))
}

// Each recipe has seven steps in its own bank of chambers, and then one in the other's.
pub fn two_banks() -> Tool {
  routes = ["[ABC]".repeat(7) + "[DEF]", "[DEF]".repeat(7) + "[ABC]"]
  times: List<Seconds> = List.filled(8, Seconds(20))
  tool = named_tool(six_chambers, routes, [times, times])
  recipes: List<Recipe> = [
    Recipe { ..tool.recipes[0], name: "P" },
    Recipe { ..tool.recipes[1], name: "Q" },
  ]
  with_lot(Tool { ..tool, name: "Two banks", recipes }, "01".repeat(12) + "0")
}

// Wafers wander among A to D, while two others have trapped each other in E and F.
pub fn wanderers() -> Tool {
  routed = named_tool(
    six_chambers,
    [
      "[BCD][ABC][CDA][DAB][ABC][ABC][CDB][FE]",
      "[FE]E[FE]EEEEF",
      "F[FE][FCB]F[FAB][FEA][FE]E",
      "[FE][DAB]A[AD][AFD]E[BF][CBE]",
    ],
    [
      [48, 157, 104, 2453, 183, 1578, 114, 137],
      [47, 117, 58, 49, 93, 170, 154, 3148],
      [10, 10, 25, 10, 155, 180, 185, 87],
      [155, 41, 126, 150, 195, 6, 150, 75],
    ],
  )

  with_lot(Tool { ..routed, transfer_seconds: 2 }, "1311200012000120001200010")
}

// Two banks have one chamber between them, which both recipes use several times.
pub fn bottleneck() -> Tool {
  routed = named_tool(
    six_chambers,
    ["[DE]F[DE]F[DE]F[ABC][DE]", "[ABC][ABC]F[ABC][ABC][ABC]F[DE]"],
    [[32, 1147, 98, 111, 99, 111, 77, 144], [2778, 76, 29, 85, 6, 19, 623, 114]],
  )

  with_lot(routed, "1101011010110101101011010")
}

// It takes too long for the gate, so only slow/slowest_tool.sh opens it.
pub fn slowest_known() -> Tool {
  routed = named_tool(
    six_chambers,
    [
      "[EFD][CDE][EFD][CDE][CDE]F[BA][CF]",
      "[BA][ABF][AFB][BAF][BFA][AB]F[CDE]",
      "[EDF][CED][ECF][CEF][EDC]F[BA]D",
      "E[BA][FBD][CDE]E[EDC][CDE][CFA]",
    ],
    [
      [182, 192, 127, 72, 313, 13, 10, 5],
      [1361, 151, 145, 64, 176, 191, 1, 60],
      [102, 1192, 449, 91, 37, 43, 58, 3],
      [149, 104, 115, 143, 260, 108, 31, 129],
    ],
  )

  with_lot(routed, "1001212012100101001112210")
}

// Six chambers are divided into banks, and each recipe does several steps in one bank before it
// goes on to another. One step in ten is odd, and lists any chambers.
pub fn random_banks(edit rng: random.Rng) -> Tool {
  divisions: List<Text> = ["ABC DEF", "ABC DEF", "AB CD EF", "ABC DE F", "ABC D E F", "ABC CDE EFA"]
  banks = divisions[rng.below(divisions.size)].words().list()
  var routes = List<Text>()
  for recipe in 0..2 + rng.below(3) {
    var route = "", bank = recipe % banks.size
    for at in 0..max_steps {
      if rng.below(if at == max_steps - 1 { 1 } else { 6 }) == 0 {
        bank = (bank + 1 + rng.below(banks.size - 1)) % banks.size
      }

      route.add(if rng.below(10) == 0 { random_step(edit rng, 6) } else { "[{banks[bank]}]" })
    }

    routes.push(route)
  }

  lot = List.filled_by(max_wafers, wafer => Size(wafer % routes.size))
  Tool { ..tool_of(routes), lot }
}
