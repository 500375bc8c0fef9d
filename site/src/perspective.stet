// Where the parts of a bowl appear in its picture. The bowl is seen from above and in front, and
// the origin is the middle of its rim.
import ./pulse { Spot }

pub data Point { x: F64, y: F64 }
pub Point is vector

pub const width = 400.0
pub const height = 360.0
pub const left = -200.0
pub const top = -155.0
pub const view_box = "{left} {top} {width} {height}"

// The rim is an ellipse with these radii, and the floor appears `sag` below its middle.
pub const rim_x = 152.0
pub const rim_y = 112.0
pub const sag = 28.0

// A `radius` of 1 is the rim. Anything farther out floats level with the rim.
pub fn place(bearing: F64, radius: F64) -> Point {
  angle = bearing.to_radians()
  drop = sag * max(1.0 - radius * radius, 0.0)
  Point { x: rim_x * radius * angle.sin(), y: drop - rim_y * radius * angle.cos() }
}

pub fn place_spot(spot: Spot) -> Point { place(F64(spot.bearing), F64(spot.reach) / 100.0) }

// A heap grows as a drop would, by its volume. A spot with no dabs is a small dot.
pub fn heap_radius(dabs: Int) -> F64 {
  if dabs == 0 { 2.4 } else { 4.8 * F64(dabs).cbrt() }
}

// The ring that marks a suggestion, round a heap of that many dabs.
pub fn mark_radius(dabs: Int) -> F64 { heap_radius(max(dabs, 1)) + 5.0 }

// A still point is a diamond that reaches this far from its middle.
pub const diamond_x = 5.0
pub const diamond_y = 7.0

pub fn Point.distance_to(self, other: Point) -> F64 { (@x - other.x).hypot(@y - other.y) }

// An SVG path through the points.
pub fn path(points: [Point]) -> Text {
  "M " + points.map(point => "{point.x.round_to(1)} {point.y.round_to(1)}").join(" L ")
}

expect place(0.0, 1.0) == Point { x: 0.0, y: -112.0 }
expect place(0.0, 0.0) == Point { x: 0.0, y: 28.0 }
expect path([place(90.0, 0.5), place(180.0, 0.5)]) == "M 76 21 L 0 77"
