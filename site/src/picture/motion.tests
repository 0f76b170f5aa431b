import ../rules/planner { plan }
import ../rules/samples { tool_of }

test "the blade reaches the wafer's chamber, and carries it to the next" {
  run = plan(tool_of(["AFB", "C"]))
  for turn, move in run.moves {
    for (share, place) in [(picks_up, move.from), (sets_down, move.to)] {
      center = geometry.center_of(run.tool, place)
      pose = pose_at(run, turn, :transferring(share))
      expect geometry.polar(pose.angle, pose.reach).distance_to(center) < 0.001
      expect carried_spot(run, turn, share).center.distance_to(center) < 0.001
    }
  }
}
