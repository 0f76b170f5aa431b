// The arrows across the hub, each from a wafer to a place that it wants next.
import ../rules/layout { Hop, Layout }
import ../rules/tool { Place, Tool }
import ./geometry { Point, polar }

pub type Meaning = allowed | refused | forced | waiting | supposed

pub data Arrow { wafer: Size, from: Place, to: Place, meaning: Meaning }

// `path` is for an SVG path, and the head points along `heading`.
pub data Curve { path: Text, middle: Point, tip: Point, heading: F64 }

pub fn arrow_for(layout: Layout, hop: Hop, meaning: Meaning) -> Arrow {
  Arrow { wafer: hop.wafer, from: layout.place(hop.wafer), to: hop.to, meaning }
}

// An arrow leaves by one side of a gate and enters by the other, and a longer one bends further in.
// That keeps two apart when they run opposite ways between the same chambers.
pub fn Arrow.curve(self, tool: Tool) -> Curve {
  (leaving, heading) = (geometry.angle_of(tool, @from) + 8.0, geometry.angle_of(tool, @to) - 8.0)
  (tail, tip) =
    (polar(leaving, geometry.hub_radius + 20.0), polar(heading, geometry.hub_radius + 6.0))
  depth = max(geometry.hub_radius + 20.0 - 0.6 * tail.distance_to(tip), 35.0)
  (first, second) = (polar(leaving, depth), polar(heading, depth))
  Curve {
    path: "M{tail.text()} C{first.text()} {second.text()} {tip.text()}",
    middle: tail.toward(tip, 0.5).toward(first.toward(second, 0.5), 0.75),
    tip,
    heading,
  }
}
