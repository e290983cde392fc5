// Places on the map. The drum is at the origin, and y points down.

// Rings are drawn this far apart, whatever distance that stands for.
pub const ring_spacing = 100.0

pub data Point { x: F64 = 0.0, y: F64 = 0.0 }
pub Point is vector

// The bearing is in radians, clockwise from straight ahead of the drum.
pub fn polar(radius: F64, bearing: F64) -> Point {
  Point { x: radius * bearing.sin(), y: -radius * bearing.cos() }
}

pub fn Point.radius(self) -> F64 { @x.hypot(@y) }
pub fn Point.bearing(self) -> F64 { @x.atan2(-@y) }
pub fn Point.turned_left(self) -> Point { Point { x: @y, y: -@x } }
pub fn Point.svg(self) -> Text { "{@x.to_fixed(1)} {@y.to_fixed(1)}" }

// An SVG path through these points.
pub fn path(points: [Point]) -> Text { "M" + points.map(point => point.svg()).join("L") }

// An SVG path along a circle, which goes `spread` radians to each side of a bearing.
pub fn arc(center: Point, radius: F64, bearing: F64, spread: F64) -> Text {
  from = center + polar(radius, bearing - spread)
  to = center + polar(radius, bearing + spread)
  "M{from.svg()}A{radius.to_fixed(1)} {radius.to_fixed(1)} 0 0 1 {to.svg()}"
}

// How far sound travels across the map in this many milliseconds.
pub fn traveled(ms: Int, beat: Int) -> F64 { ring_spacing * F64(ms) / F64(beat) }
