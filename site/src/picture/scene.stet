// Everything that the picture of the tool shows at one instant.
import ../rules/circle { Circle }
import ../rules/layout { Hop, Layout }
import ../rules/outlook { outlook_at }
import ../rules/run { Run }
import ../rules/tool { Place, Tool }
import ../rules/trial { Trial }
import ./arrows { Arrow, arrow_for }
import ./geometry { Spot }
import ./motion { Phase, Pose }

// A trial has no clock, so there a full chamber just says where its wafer is bound.
pub type Activity =
  | empty
  | transfer
  | working(left: Int, share: F64)
  | blocked(seconds: Int)
  | bound_for(List<Place>)

// `spots` has an item for each wafer, and `activities` for each chamber. A trial has no arm.
pub data Scene {
  layout: Layout,
  spots: List<Spot>,
  activities: List<Activity>,
  arrows: List<Arrow>,
  pose: Pose?,
}

pub fn real_scene(run: Run, turn: Size, phase: Phase, refused: [Hop]) -> Scene {
  layout = run.layouts[turn]
  clock = motion.clock_at(run, turn, phase)
  var scene = Scene {
    layout,
    spots: spots_in(run.tool, layout),
    activities: List.filled_by(
      run.tool.chambers.size,
      chamber => activity(run, turn, chamber, clock),
    ),
    arrows: real_arrows(run, turn, refused),
    pose: motion.pose_at(run, turn, phase),
  }

  if phase is :transferring(share) {
    move = run.moves[turn]
    scene.spots[move.wafer] = motion.carried_spot(run, turn, share)
    scene.arrows.retain(arrow => arrow.meaning == :waiting)
    for place in [move.from, move.to] {
      if place is :chamber(chamber) { scene.activities[chamber] = :transfer }
    }
  }

  scene
}

// `real` is the layout that the trial starts from.
pub fn trial_scene(tool: Tool, real: Layout, trial: Trial, at: Size) -> Scene {
  layout = trial.steps[at].layout
  before = if at == 0 { real } else { trial.steps[at - 1].layout }
  Scene {
    layout,
    spots: spots_in(tool, layout),
    activities: List.filled_by(
      tool.chambers.size,
      chamber => bound_for(layout, chamber) else :empty,
    ),
    arrows: match trial.steps[at].event {
      :suppose(hop) | :guess(hop, _) => [arrow_for(before, hop, :supposed)]
      :run_out(wafer, road) => road_arrows(wafer, [before.place(wafer)] + road)
      :dead_end(:circle(circle)) => circle_arrows(circle)
      else => []
    },
    pose: none,
  }
}

fn bound_for(layout: Layout, chamber: Size) -> Activity? {
  :bound_for(layout.next_places(try layout.occupant(:chamber(chamber))))
}

fn road_arrows(wafer: Size, places: [Place]) -> List<Arrow> {
  List.filled_by(places.size - 1, at => Arrow {
    wafer,
    from: places[at],
    to: places[at + 1],
    meaning: :allowed,
  })
}

fn spots_in(tool: Tool, layout: Layout) -> List<Spot> {
  List.filled_by(layout.wafer_count(), wafer => geometry.spot_of(tool, layout, wafer))
}

fn activity(run: Run, turn: Size, chamber: Size, clock: F64) -> Activity {
  wafer = run.layouts[turn].occupant(:chamber(chamber)) else return :empty
  move = run.moves[..turn].last_where(it => it.wafer == wafer) else panic("no move brought it")
  now = motion.whole_seconds(clock)
  if now >= move.done { return :blocked(now - move.done) }
  :working(move.done - now, (clock - F64(move.arrival)) / F64(move.done - move.arrival))
}

fn real_arrows(run: Run, turn: Size, refused: [Hop]) -> List<Arrow> {
  layout = run.layouts[turn]
  if outlook_at(run, turn) is :deadlock(circles) { return circles.flat_map(circle_arrows) }

  var shown = refused.map(hop => arrow_for(layout, hop, :refused))
  if run.moves.get(turn) is some(move) {
    shown.retain(arrow => Hop(arrow.wafer, arrow.to) != move.hop())
    shown.push(
      arrow_for(layout, move.hop(), if move.permit == :forced { :forced } else { :allowed })
    )
  }

  shown
}

fn circle_arrows(circle: Circle) -> List<Arrow> {
  circle.wafers.flat_map(wafer => {
    circle.layout.next_places(wafer).map(to => arrow_for(circle.layout, Hop(wafer, to), :waiting))
  })
}

pub fn Scene.is_in_circle(self, place: Place) -> Bool {
  @arrows.any(arrow => arrow.meaning == :waiting and arrow.from == place)
}
