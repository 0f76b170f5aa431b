import ../rules/planner { keep_forcing, overrule, plan }
import ../rules/samples { hop_to, tool_of }
import ../rules/verdict { refusals }

fn scene_at(run: Run, turn: Size) -> Scene { real_scene(run, turn, :resting, refusals(run)[turn]) }

fn arrows_in(scene: Scene) -> List<(Size, Place, Place, Text)> {
  scene.arrows.map(arrow => (arrow.wafer, arrow.from, arrow.to, "{arrow.meaning.name}"))
}

test "a refused move's arrow becomes a forced one, and only a closed circle is drawn" {
  var run = plan(tool_of(["ABC", "CBA"]))
  expect arrows_in(scene_at(run, 1))
    == [(1, :load_port, :chamber(2), "refused"), (0, :chamber(0), :chamber(1), "allowed")]
  overrule(edit run, 1, hop_to(1, 'C'))
  expect arrows_in(scene_at(run, 1)) == [(1, :load_port, :chamber(2), "forced")]
  expect arrows_in(scene_at(run, 2))
    == [(0, :chamber(0), :chamber(1), "refused"), (1, :chamber(2), :chamber(1), "refused")]
  keep_forcing(edit run)
  expect arrows_in(scene_at(run, 3))
    == [(0, :chamber(1), :chamber(2), "waiting"), (1, :chamber(2), :chamber(1), "waiting")]
}

test "the circle stays drawn while another wafer is carried" {
  var run = plan(tool_of(["AB", "BA", "C"]))
  for hop in [hop_to(1, 'B'), hop_to(2, 'C')] { overrule(edit run, hop.wafer, hop) }
  expect arrows_in(real_scene(run, 2, :transferring(0.5), [hop_to(2, 'C')]))
    == [(0, :chamber(0), :chamber(1), "waiting"), (1, :chamber(1), :chamber(0), "waiting")]
}

test "a chamber turns from working to blocked at the second that its step ends" {
  // The wafers arrive at 2 s and 4 s, and the first is fetched at 12 s.
  run = plan(tool_of(["A", "B"]))
  expect scene_at(run, 2).activities[..3] == [:working(8, 0.2), :working(10, 0.0), :empty]
  expect real_scene(run, 2, :waiting(1.0), []).activities[..2] == [:blocked(0), :working(2, 0.8)]
  expect real_scene(run, 2, :transferring(0.5), []).activities[..2] == [:transfer, :working(1, 0.9)]
}
