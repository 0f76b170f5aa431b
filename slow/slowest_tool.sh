#!/bin/sh
# Uses the slowest tool known in Chromium, and prints how long each step takes, as it does for the
# two that the page tests open. The test is added to a copy of the project, where the gate doesn't
# see it.
set -e
project=$(cd "$(dirname "$0")/.." && pwd)
scratch=$(mktemp -d)
trap 'rm -rf "$scratch"' EXIT
git clone -q "$project" "$scratch"
cd "$scratch"

cat >> site/src/app.tests <<'END'

test "the slowest tool known" {
  set_time_limit(20m)
  tab = open_from_menu("Sample", saved: [large_samples.slowest_known()])
  expect figures(tab) == Figures { run_time: "13,302 s", finished: "25 of 25", arm_busy: "1,125 s", refusals: "232" }
  tab.reload()
  tab.type("Moves made", "39")
  expect last_step_of(tab, "See W9’s trial for A")
    == "No order finishes every wafer, so the move is refused."
  expect readout(tab) == "Only imagined · step 290612 of 290612"
}
END

for title in "Two banks" "wander far" "the slowest tool known"; do
  stet profile site/src/app.tests --only "$title"
done
