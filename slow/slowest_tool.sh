#!/bin/sh
# Opens the slowest tool known in Chromium, and prints how long each step takes. That's minutes, so
# the test is added to a copy of the project, where the gate doesn't see it.
set -e
project=$(cd "$(dirname "$0")/.." && pwd)
scratch=$(mktemp -d)
trap 'rm -rf "$scratch"' EXIT
git clone -q "$project" "$scratch"
cd "$scratch"

cat >> site/src/app.tests <<'END'

// A search that kept changing the routes, choices, times and lot found this one.
test "the slowest tool known" {
  set_time_limit(20m)
  routed = named_tool(
    ["A", "B", "C", "D", "E", "F"],
    [
      "[BCD][ABC][CDA][DAB][ABC][ABC][CDB][FE]",
      "[FE]E[FE]EEEEF",
      "F[FE][FCB]F[FAB][FEA][FE]E",
      "[FE][DAB]A[AD][AFD]E[BF][CBE]",
    ],
    [
      [48, 157, 104, 2453, 183, 1578, 114, 137],
      [47, 117, 58, 49, 93, 170, 154, 3148],
      [10, 10, 25, 10, 155, 180, 185, 87],
      [155, 41, 126, 150, 195, 6, 150, 75],
    ],
  )

  lot = "1311200012000120001200010".bytes.map(digit => Size(digit - '0'))
  slowest = Tool { ..routed, lot, transfer_seconds: 2 }
  tab = open_tab("/")
  tab.store(:local, "wafer-tools", "\{\"tools\": [{json.encode(slowest)}]}")
  tab.click("Open a tool")
  tab.click("Open Sample")
  expect tab.texts(css(".figures dd")) == ["42,812 s", "25 of 25", "450 s", "129"]
  tab.type("Moves made", "40")
  tab.click("See W9’s trial for E")
  tab.press_in("Trial step", "end")
  expect tab.texts(css(".readout")) == ["Only imagined · step 464670 of 464670"]
  expect tab.texts(css(".trial-step [aria-current=step]")) == tab.texts(css(".caption"))
}
END

stet profile site/src/app.tests --only "the slowest tool known"
