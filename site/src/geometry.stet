// Points and arcs on the drawing, where y points down.
import math { pi }

pub data Point { x: F64, y: F64 }
pub Point is vector

pub fn at(x: F64, y: F64) -> Point { Point { x, y } }

// The point that's `distance` away, at an angle measured clockwise from the right.
pub fn Point.toward(self, degrees: F64, distance: F64) -> Point {
  self + at(radians(degrees).cos(), radians(degrees).sin()) * distance
}

pub fn Point.distance_to(self, other: Point) -> F64 { (other.x - @x).hypot(other.y - @y) }

pub fn Point.blend(self, other: Point, share: F64) -> Point { self + (other - self) * share }

// The point as SVG writes it in a path or a transform.
pub fn Point.svg(self) -> Text { "{@x.to_fixed(1)} {@y.to_fixed(1)}" }

fn radians(degrees: F64) -> F64 { degrees * pi / 180.0 }

// Part of a circle. It turns clockwise by `turn` degrees in all, which is less than a half turn
// either way and isn't zero.
pub data Arc { from: Point, to: Point, turn: F64 }

fn Arc.radius(self) -> F64 {
  @from.distance_to(@to) / (2.0 * radians(@turn.abs() / 2.0).sin())
}

pub fn Arc.length(self) -> F64 { @radius() * radians(@turn.abs()) }

// The direction of travel, in degrees, at a distance along the arc.
pub fn Arc.heading(self, distance: F64) -> F64 {
  chord = (@to.y - @from.y).atan2(@to.x - @from.x) * 180.0 / pi
  chord + @turn * (distance / @length() - 0.5)
}

pub fn Arc.point(self, distance: F64) -> Point {
  // The chord to any point is parallel to the arc at half that distance.
  chord = 2.0 * @radius() * (distance / @radius() / 2.0).sin()
  @from.toward(@heading(distance / 2.0), chord)
}

pub fn Arc.svg(self) -> Text {
  radius = @radius().to_fixed(1)
  "M {@from.svg()} A {radius} {radius} 0 0 {if @turn > 0.0 { 1 } else { 0 }} {@to.svg()}"
}
