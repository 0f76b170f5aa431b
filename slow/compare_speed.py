#!/usr/bin/env -S python3 -B
"""Times the built page at two commits, and fails if the new one is clearly slower.

The two take turns, each time in a fresh Chromium. One timing can be twice another, so it takes
dozens of pairs to see a few percent, and nothing else should be running.
"""
import argparse
import json
import os
import pathlib
import statistics
import subprocess
import sys
import tempfile
import time

PROJECT = pathlib.Path(__file__).resolve().parent.parent
sys.path.insert(0, str(PROJECT / "test"))
from chromium import Tab, browser


def run(*command, folder=PROJECT):
    return subprocess.run(command, cwd=folder, check=True, capture_output=True, text=True).stdout


def build(commit, folder):
    run("git", "clone", PROJECT, folder)
    run("git", "checkout", commit, folder=folder)
    run("stet", "build", folder=folder)
    return f"{folder}/site/tmp/site"


def sample(call):
    """Gives the tool that a call in large_samples.tests makes."""
    printed = run("stet", "eval", "-v", "site/src/rules/large_samples.tests", f"json.encode({call})")
    return json.loads(printed.split("`")[1])


def seconds_to_press(tab, *labels):
    start = time.monotonic()
    tab.press(*labels)
    return time.monotonic() - start


def seconds_to_open(site, tool):
    os.environ["SITE"] = site
    with browser() as chromium:
        tab = Tab(chromium)
        tab.store({"tools": [tool], "last_opened": None})
        tab.visit()
        tab.press("Open a tool")
        seconds = seconds_to_press(tab, f"Open {tool['name']}")
        assert tab.texts("#tool h2") == [tool["name"]]
        return seconds


def report(title, old, new):
    """Prints how the paired timings compare, and says whether the new are clearly slower."""
    def summary(timings):
        return f"{statistics.mean(timings):.3f} s ({min(timings):.3f} to {max(timings):.3f})"

    changes = [(after - before) / statistics.mean(old) for before, after in zip(old, new)]
    change = statistics.mean(changes)

    # Two standard errors take in about 95% of what noise alone would give.
    margin = 2 * statistics.stdev(changes) / len(changes) ** 0.5
    print(f"{title}: {summary(old)}, then {summary(new)}: {change:+.1%} ± {margin:.1%}", flush=True)
    return change > margin


def is_slower(call, sites, pairs):
    tool = sample(call)
    timings = {site: [] for site in sites}
    for pair in range(pairs):
        for site in reversed(sites) if pair % 2 else sites:
            timings[site].append(seconds_to_open(site, tool))

    return report(f"{call}, open", *timings.values())


def main():
    parser = argparse.ArgumentParser(description=__doc__)
    parser.add_argument("old")
    parser.add_argument("new")
    parser.add_argument("--pairs", type=int, default=40)
    given = parser.parse_args()
    with tempfile.TemporaryDirectory() as scratch:
        sites = [build(given.old, f"{scratch}/old"), build(given.new, f"{scratch}/new")]
        if is_slower("slowest_known()", sites, given.pairs):
            sys.exit(f"{given.new} is slower than {given.old}")


if __name__ == "__main__":
    main()
