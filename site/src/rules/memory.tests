import random
import ./large_samples { bottleneck, random_banks }
import ./planner { plan }
import ./samples { possible_hops }
import ./tool { Tool }
import ./trial { look_ahead, look_ahead_with }

// Chromium searches about this many steps in a second, and opening a tool searches each twice.
const quick_steps = 150_000

// The steps of every look-ahead in the robot's run.
fn search_steps(tool: Tool) -> Int {
  run = plan(tool)
  var total = 0, memory = Memory(run.layouts[0])
  for layout in run.layouts {
    for hop in possible_hops(layout) {
      total += look_ahead_with(layout, hop, edit memory).steps.size
    }
  }

  total
}

test "any tool that's made of banks of chambers is planned quickly" (seed: u32) {
  set_time_limit(120s)
  var rng = random.new(seed)
  for _ in 0..3 { expect search_steps(random_banks(edit rng)) < quick_steps }
}

test "a trap that the lot meets again and again is searched once" {
  set_time_limit(120s)
  expect search_steps(bottleneck()) < quick_steps
}

test "what's remembered of a lot changes no verdict and no order" (seed: u32) {
  set_time_limit(120s)
  var rng = random.new(seed)
  for _ in 0..2 {
    run = plan(random_banks(edit rng))
    var memory = Memory(run.layouts[0])
    for layout in run.layouts[..60] {
      for hop in possible_hops(layout) {
        expect look_ahead_with(layout, hop, edit memory).order == look_ahead(layout, hop).order
      }
    }
  }
}

test "a search that keeps no steps finds the same order and the same traps" (seed: u32) {
  set_time_limit(120s)
  var rng = random.new(seed)
  run = plan(random_banks(edit rng))
  var memory = Memory(run.layouts[0]), stepless_memory = Memory(run.layouts[0])
  for layout in run.layouts[..60] {
    for hop in possible_hops(layout) {
      trial = look_ahead_with(layout, hop, edit memory)
      stepless = look_ahead_with(layout, hop, edit stepless_memory, keeps_steps: false)
      expect stepless.order == trial.order and stepless.steps.is_empty()
    }
  }

  expect stepless_memory == memory
}
