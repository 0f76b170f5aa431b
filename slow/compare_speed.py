#!/usr/bin/env -S python3 -B
"""Times the built page at two commits, and fails if the new one is clearly slower.

The two take turns, each time in a fresh Chromium. One timing can be twice another, so it takes
dozens of pairs to see a few percent, and nothing else should be running. About one row in 40 looks
slower by chance, so time a tool again before you believe a narrow loss.
"""
import argparse
import contextlib
import json
import os
import pathlib
import statistics
import subprocess
import sys
import tempfile
import time

PROJECT = pathlib.Path(__file__).resolve().parent.parent
sys.path.insert(0, str(PROJECT / "test"))
from chromium import Tab, browser, expect

SAMPLES = [
    "slowest_known", "two_banks", "alternating_banks", "bottleneck", "wanderers", "tangled",
    "irregular_tangle",
]

# The slowest known tool has its longest search once 39 moves are made.
TURNS_TO_STEP_THROUGH = range(35, 40)


def run(*command, folder=PROJECT):
    return subprocess.run(command, cwd=folder, check=True, capture_output=True, text=True).stdout


def build(commit, folder):
    run("git", "clone", PROJECT, folder)
    run("git", "checkout", commit, folder=folder)
    run("stet", "build", folder=folder)
    return f"{folder}/site/tmp/site"


def sample(name):
    encoded = f"json.encode({name}())"
    printed = run("stet", "eval", "-v", "site/src/rules/large_samples.tests", encoded)
    tool = json.loads(printed.split("`")[1])

    # A sample's recipes are named for their routes, which are too long for the editor to save.
    for number, recipe in enumerate(tool["recipes"], 1):
        recipe["name"] = f"R{number}"

    return tool


def time_tasks(site, tool):
    """Uses the tool in a fresh Chromium, and gives the seconds that each task took."""
    seconds = {}

    @contextlib.contextmanager
    def timed(task):
        start = time.monotonic()
        yield
        seconds[task] = time.monotonic() - start

    os.environ["SITE"] = site
    with browser() as chromium:
        tab = Tab(chromium)
        tab.store({"tools": [tool], "last_opened": None})
        tab.visit()
        tab.press("Open a tool")
        with timed("open"):
            tab.press(f"Open {tool['name']}")

        expect(tab.texts("#tool h2"), [tool["name"]])
        tab.press("Edit the tool")
        with timed("save"):
            tab.press("Save and plan")

        expect(tab.texts(".editor"), [])
        with timed("step"):
            for turn in TURNS_TO_STEP_THROUGH:
                tab.type("Moves made", str(turn))

        first_trial = next(it for it in tab.texts(".candidate button") if it.startswith("See "))
        with timed("trial"):
            tab.press(first_trial, "Step")

        assert tab.texts(".readout")[0].startswith("Only imagined · step 2 ")

    return seconds


def report(title, old, new):
    """Prints how the paired timings compare, and says whether the new are clearly slower."""
    def summary(timings):
        return f"{statistics.mean(timings):.3f} s ({min(timings):.3f} to {max(timings):.3f})"

    changes = [(after - before) / statistics.mean(old) for before, after in zip(old, new)]
    change = statistics.mean(changes)

    # Two standard errors take in about 95% of what noise alone would give.
    margin = 2 * statistics.stdev(changes) / len(changes) ** 0.5
    print(f"{title}: {summary(old)}, then {summary(new)}: {change:+.1%} ± {margin:.1%}", flush=True)
    return change > margin


def slower_tasks(name, sites, pairs):
    tool = sample(name)
    visits = {site: [] for site in sites}
    for pair in range(pairs):
        for site in reversed(sites) if pair % 2 else sites:
            visits[site].append(time_tasks(site, tool))

    old, new = visits.values()
    for task in old[0]:
        title = f"{name}, {task}"
        if report(title, [it[task] for it in old], [it[task] for it in new]):
            yield title


def main():
    parser = argparse.ArgumentParser(description=__doc__)
    parser.add_argument("old")
    parser.add_argument("new")
    parser.add_argument("samples", nargs="*", default=SAMPLES, help="tools in large_samples.tests")
    parser.add_argument("--pairs", type=int, default=40)
    given = parser.parse_args()
    with tempfile.TemporaryDirectory() as scratch:
        sites = [build(given.old, f"{scratch}/old"), build(given.new, f"{scratch}/new")]
        slower = [it for name in given.samples for it in slower_tasks(name, sites, given.pairs)]

    if slower:
        sys.exit(f"{given.new} is slower than {given.old} at: {'; '.join(slower)}")


if __name__ == "__main__":
    main()
