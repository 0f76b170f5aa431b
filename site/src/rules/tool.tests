import json

// A tool with four chambers and one step, as it's stored. `listed` is that step's chambers.
fn read_step(listed: Str) -> Step? {
  text = `{"name": "T", "chambers": ["A", "B", "C", "D"], "lot": [0], "transfer_seconds": 5,`
    + `"recipes": [{"name": "R", "steps": [{?, "seconds": 1}]}]}`
  json.try_decode<Tool>(text.replace("?", listed)).map(tool => tool.recipes[0].steps[0])
}

test "a step that was saved before there were choices lists just its chamber" {
  expect read_step(`"chamber": 2`).map(step => step.chambers()) == some([2])
}

test "a saved step keeps its chambers in order" {
  expect read_step(`"chamber": 2, "alternatives": [3, 0]`) == Step([2, 3, 0], 1)
}

test "a saved step can't list a chamber twice, a missing one, or a fourth" {
  alternatives = each("[2]", "[0, 2]", "[1, 1]", "[4]", "[0, 1, 3]")
  expect read_step("\"chamber\": 2, \"alternatives\": {alternatives}") is none
}
