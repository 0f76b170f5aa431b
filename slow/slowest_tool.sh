#!/bin/sh
# Uses the slowest tool known in Chromium, and prints how long each step takes, as it does for the
# two that the page tests open. The test is added to a copy of the project, where the gate doesn't
# see it.
set -e
project=$(cd "$(dirname "$0")/.." && pwd)
scratch=$(mktemp -d)
trap 'rm -rf "$scratch"' EXIT
git clone -q "$project" "$scratch"
cd "$scratch"

cat >> site/src/app.tests <<'END'

test "the slowest tool known" {
  set_time_limit(20m)

  // The sample's recipes are named for their routes, which are too long for the editor to save.
  var tool = large_samples.slowest_known()
  for at, edit recipe in tool.recipes { recipe.name = "R{at + 1}" }
  planned = Figures { run_time: "13,302 s", finished: "25 of 25", arm_busy: "1,125 s", refusals: "232" }
  tab = open_from_menu("Sample", saved: [tool])
  expect figures(tab) == planned and listed_moves(tab).size == 225
  expect tab.is_visible("Choosing move 5")
  click_all(tab, ["Edit the tool", "Save and plan"])
  expect not tab.is_visible("Save and plan")
  expect figures(tab) == planned and listed_moves(tab).size == 225
  tab.reload()
  tab.type("Moves made", "39")
  expect last_step_of(tab, "See W9’s trial for A")
    == "No order finishes every wafer, so the move is refused."
  expect readout(tab) == "Only imagined · step 290612 of 290612"
}
END

for title in "Two banks" "wander far" "the slowest tool known"; do
  stet profile site/src/app.tests --only "$title"
done
