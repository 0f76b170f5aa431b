import random
import ./samples { hop_to, possible_hops, random_step, tool_of }
import ./tool { Step }
import ./verdict { candidates, refusals }
import ../names { typed_place_name }

const same_chambers: List<Size?> = [0, 1, 2, 3, 4, 5]

// W2 comes in, and is then sent on by hand while W1 is waiting.
fn second_wafer_first() -> Run {
  var run = plan(tool_of(["AB", "CD"]))
  overrule(edit run, 2, hop_to(1, 'D'))
  run
}

test "a move that wasn't forced is dropped if it's now refused, so the lot still finishes" {
  kept = keep_moves(second_wafer_first(), tool_of(["ABC", "CBA"]), same_chambers)
  expect (kept.count, kept.wanted) == (1, 3)
  expect kept.run == plan(tool_of(["ABC", "CBA"]))
}

test "a move is dropped if its place isn't next in its wafer's recipe" {
  (first, second, count) = each(("AB", "CE", 2), ("AB", "C", 2), ("AB", "DC", 1), ("BA", "CD", 0))
  expect keep_moves(second_wafer_first(), tool_of([first, second]), same_chambers).count == count
}

test "a forced move that's now allowed is a plain move by hand" {
  var run = plan(tool_of(["ABC", "CBA"]))
  overrule(edit run, 1, hop_to(1, 'C'))
  keep_forcing(edit run)
  kept = keep_moves(run, tool_of(["ABD", "CBA"]), same_chambers)
  expect (kept.count, kept.wanted) == (3, 3)
  expect kept.run.moves[1..3].all(move => move.is_by_hand and move.permit != :forced)
  expect kept.run.last_layout().count_at(:unload_port) == 2
}

fn random_tool(edit rng: random.Rng) -> Tool {
  // The first two wafers meet head-on, so that there's often a move to force.
  var routes: List<Text> = ["AB", "BA", "", ""]
  for edit route in routes {
    for _ in 0..2 { route.add(random_step(edit rng, 5)) }
  }

  tool_of(routes)
}

fn force_first_refusal(edit run: Run) {
  for turn in 0..run.layouts.size {
    hop = refusals(run)[turn].first() else continue
    overrule(edit run, turn, hop)
    return
  }
}

// Does something that the page has a button for.
fn meddle(edit run: Run, edit rng: random.Rng) {
  turn = rng.below(run.layouts.size)
  hops = possible_hops(run.layouts[turn])
  match rng.below(6) {
    0 => keep_forcing(edit run)
    1 => replan_from(edit run, run.moves.find_where(move => move.permit == :forced) else return)
    2 | 3 => force_first_refusal(edit run)
    else => if hops.size > 0 { overrule(edit run, turn, hops[rng.below(hops.size)]) }
  }
}

// The chambers are shuffled too, and keep their names. One with a new name has been replaced.
fn random_edit(tool: Tool, edit rng: random.Rng) -> Tool {
  var chambers = copy tool.chambers, recipes = copy tool.recipes, lot = copy tool.lot
  rng.shuffle(edit chambers)
  for edit recipe in recipes {
    for edit step in recipe.steps {
      listed: List<Size> =
        step.chambers().filter_map(chamber => chambers.find(tool.chambers[chamber]))
      step = Step(listed, if rng.below(4) == 0 { 1 + rng.below(40) } else { step.seconds })
    }
  }

  edit steps = recipes[rng.below(recipes.size)].steps
  match rng.below(8) {
    0 => chambers[rng.below(chambers.size)] = "New {rng.below(1_000_000)}"
    1 => lot.push(rng.below(recipes.size))
    2 => _ = lot.remove(rng.below(lot.size))
    3 if steps.size > 1 => _ = steps.remove(rng.below(steps.size))
    4 | 5 => steps[steps.size - 1] = Step([rng.below(chambers.size)], 10)
    else => {}
  }

  Tool { ..tool, chambers, recipes, lot }
}

// What an engineer would do without this feature: open the edited tool, go through the old moves by
// their names, and press a move's button if it was by hand or isn't the one that's planned.
fn redo_by_hand(before: Run, tool: Tool) -> Kept {
  var wanted = before.moves.size
  while wanted > 0 and not before.moves[wanted - 1].is_by_hand { wanted -= 1 }

  var run = plan(tool), count: Size = 0
  for turn, move in before.moves[..wanted] {
    name = typed_place_name(before.tool, move.to)
    card = candidates(run, turn)
        .first_where(it => it.hop.wafer == move.wafer and typed_place_name(tool, it.hop.to) == name)
      else break

    if not card.has_room() or (card.verdict == :refused and move.permit != :forced) { break }
    if move.is_by_hand or run.moves[turn].hop() != card.hop { overrule(edit run, turn, card.hop) }
    count += 1
  }

  Kept { run, count, wanted }
}

test "whatever was moved and edited, a save gives the run that redoing the moves by hand would" {
  set_time_limit(120s)
  var rng = random.new(1), cut_short = 0, newly_marked = 0, still_forced = 0
  for _ in 0..400 {
    var run = plan(random_tool(edit rng))
    for _ in 0..2 {
      for _ in 0..rng.below(4) { meddle(edit run, edit rng) }
      expect keep_moves(run, run.tool, same_chambers).run == run

      tool = random_edit(run.tool, edit rng)
      kept = keep_moves(run, tool, tool.chambers.map(name => run.tool.chambers.find(name)))
      expect kept == redo_by_hand(run, tool)

      var restored = copy kept.run
      if restored.moves.find_where(it => it.is_by_hand) is some(first) {
        replan_from(edit restored, first)
      }

      expect restored == plan(tool)

      if kept.count < kept.wanted { cut_short += 1 }
      for turn, move in kept.run.moves[..kept.count] {
        if move.is_by_hand and not run.moves[turn].is_by_hand { newly_marked += 1 }
        if move.permit == :forced { still_forced += 1 }
      }

      run = kept.run
    }
  }

  expect cut_short > 20 and newly_marked > 20 and still_forced > 20
}
