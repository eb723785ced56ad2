// Points that needn't be whole, for drawing and for making suggestions. No verdict depends on one.
import ./geometry { Point }

pub data Vector { x: F64, y: F64 }
pub Vector is vector

pub fn Vector.of(point: Point) -> Vector { Vector { x: F64(point.x), y: F64(point.y) } }

pub fn Vector.dot(self, other: Vector) -> F64 { @x * other.x + @y * other.y }
pub fn Vector.cross(self, other: Vector) -> F64 { @x * other.y - @y * other.x }
pub fn Vector.length(self) -> F64 { @x.hypot(@y) }
pub fn Vector.unit(self) -> Vector { self / @length() }

pub fn Vector.distance_to_edge(self, from: Vector, to: Vector) -> F64 {
  run = to - from
  along = if from == to { 0.0 } else { ((self - from).dot(run) / run.dot(run)).clamp(0.0, 1.0) }
  (from + run * along - self).length()
}
