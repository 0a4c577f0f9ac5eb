// A place in the picture, where y grows downward.
pub data Point { x: F64, y: F64 }

pub fn Point.new(x: F64, y: F64) -> Point { Point { x, y } }

// The point that's this fraction of the way to `other`.
pub fn Point.toward(self, other: Point, fraction: F64) -> Point {
  Point(@x + (other.x - @x) * fraction, @y + (other.y - @y) * fraction)
}
