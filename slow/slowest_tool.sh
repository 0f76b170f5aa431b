#!/bin/sh
# Uses the slowest tool known in Chromium, and prints how long each step takes, as it does for the
# two that the page tests open. The test is added to a copy of the project, where the gate doesn't
# see it.
set -e
project=$(cd "$(dirname "$0")/.." && pwd)
scratch=$(mktemp -d)
trap 'rm -rf "$scratch"' EXIT
git clone -q "$project" "$scratch"
cd "$scratch"

cat >> site/src/app.tests <<'END'

// A search that kept changing the routes, choices, times and lot found this one.
test "the slowest tool known" {
  set_time_limit(20m)
  routed = named_tool(
    ["A", "B", "C", "D", "E", "F"],
    [
      "[EFD][CDE][EFD][CDE][CDE]F[BA][CF]",
      "[BA][ABF][AFB][BAF][BFA][AB]F[CDE]",
      "[EDF][CED][ECF][CEF][EDC]F[BA]D",
      "E[BA][FBD][CDE]E[EDC][CDE][CFA]",
    ],
    [
      [182, 192, 127, 72, 313, 13, 10, 5],
      [1361, 151, 145, 64, 176, 191, 1, 60],
      [102, 1192, 449, 91, 37, 43, 58, 3],
      [149, 104, 115, 143, 260, 108, 31, 129],
    ],
  )

  lot = "1001212012100101001112210".bytes.map(digit => Size(digit - '0'))
  tab = open_from_menu("Sample", saved: [Tool { ..routed, lot }])
  expect figures(tab) == Figures { run_time: "13,302 s", finished: "25 of 25", arm_busy: "1,125 s", refusals: "232" }
  tab.reload()
  tab.type("Moves made", "39")
  expect last_step_of(tab, "See W9’s trial for A")
    == "No order finishes every wafer, so the move is refused."
  expect readout(tab) == "Only imagined · step 290612 of 290612"
}
END

for title in "Two banks" "wander far" "the slowest tool known"; do
  stet profile site/src/app.tests --only "$title"
done
