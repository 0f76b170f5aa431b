// Where things are in the picture of the tool. The arm turns about the origin, and angles are in
// degrees, clockwise from the right.
import ../rules/layout { Layout }
import ../rules/tool { Place, Tool }

pub const half_width = 400.0
pub const hub_radius = 132.0
pub const station_distance = 208.0
pub const station_radius = 52.0
pub const wafer_radius = 33.0

const radians_per_degree = 3.141592653589793 / 180.0

pub data Point { x: F64, y: F64 }

// A wafer's center, and its size as a share of the full one.
pub data Spot { center: Point, scale: F64 = 1.0 }

pub fn polar(angle: F64, radius: F64) -> Point {
  radians = angle * radians_per_degree
  Point { x: radius * radians.cos(), y: radius * radians.sin() }
}

pub fn Point.text(self) -> Text { "{@x.to_fixed(1)},{@y.to_fixed(1)}" }

pub fn Point.distance_to(self, other: Point) -> F64 { (other.x - @x).hypot(other.y - @y) }

pub fn Point.toward(self, other: Point, share: F64) -> Point {
  Point { x: mix(@x, other.x, share), y: mix(@y, other.y, share) }
}

pub fn Spot.toward(self, other: Spot, share: F64) -> Spot {
  Spot { center: @center.toward(other.center, share), scale: mix(@scale, other.scale, share) }
}

pub fn mix(from: F64, to: F64, share: F64) -> F64 { from + (to - from) * share }

// The hub has a side for each chamber, and one for each port.
fn side_angle(tool: Tool) -> F64 { 360.0 / F64(tool.chambers.size + 2) }

// The ports are at the bottom, and the chambers run clockwise from the load port.
pub fn angle_of(tool: Tool, place: Place) -> F64 {
  side = match place {
    :load_port => 0
    :chamber(chamber) => chamber + 1
    :unload_port => tool.chambers.size + 1
  }

  90.0 + (F64(side) + 0.5) * side_angle(tool)
}

pub fn center_of(tool: Tool, place: Place) -> Point {
  polar(angle_of(tool, place), station_distance)
}

pub fn hub_corners(tool: Tool) -> List<Point> {
  radius = hub_radius / polar(side_angle(tool) / 2.0, 1.0).x
  List.filled_by(tool.chambers.size + 2, side => polar(90.0 + F64(side) * side_angle(tool), radius))
}

// In a port, each wafer has its own slot in a square grid.
pub fn spot_of(tool: Tool, layout: Layout, wafer: Size) -> Spot {
  center = center_of(tool, layout.place(wafer))
  if layout.is_inside(wafer) { return Spot { center } }

  columns = F64(tool.lot.size).sqrt().ceil().to_int_clamped(2, tool.lot.size + 1)
  rows = tool.lot.size.ceil_div(columns)
  pitch = 1.85 * station_radius / F64(columns)
  x = center.x + pitch * (F64(wafer % columns) - F64(columns - 1) / 2.0)
  y = center.y + pitch * (F64(wafer / columns) - F64(rows - 1) / 2.0)
  Spot { center: Point { x, y }, scale: 0.45 * pitch / wafer_radius }
}

pub type Anchor = start | middle | end

// Where a station's caption goes, measured from its center, on the side that faces outward.
pub fn caption_of(tool: Tool, place: Place) -> (Point, Anchor) {
  outward = polar(angle_of(tool, place), 1.0)
  gap = station_radius + 14.0
  if outward.x > 0.6 { return (Point { x: gap, y: -3.0 }, :start) }
  if outward.x < -0.6 { return (Point { x: -gap, y: -3.0 }, :end) }
  (Point { x: 0.0, y: if outward.y < 0.0 { -gap - 20.0 } else { gap + 12.0 } }, :middle)
}
