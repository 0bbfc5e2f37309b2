// Straight lines on the screen, and the shapes that they cross. Everything is in pixels from the
// window's top left corner.

pub data Point { x: F64, y: F64 }
pub data Line { from: Point, to: Point }

// A box that may lean. `left` and `right` are its top corners, and its sides go `lean` pixels to
// the left for each pixel down.
pub data Shape { left: F64, right: F64, top: F64, bottom: F64, lean: F64 = 0.0 }

pub fn Point.distance_to(self, other: Point) -> F64 { (@x - other.x).hypot(@y - other.y) }

pub fn Line.crosses(self, shape: Shape) -> Bool { @part_in(shape) is not none }

pub fn Line.part_in(self, shape: Shape) -> Line? {
  level = try shares_between(@from.y, @to.y, shape.top, shape.bottom)
  across = try shares_between(shape.upright(@from), shape.upright(@to), shape.left, shape.right)
  (start, end) = (max(0.0, max(level.0, across.0)), min(1.0, min(level.1, across.1)))
  if start <= end { Line { from: @at(start), to: @at(end) } } else { none }
}

fn Line.at(self, share: F64) -> Point {
  Point { x: @from.x + share * (@to.x - @from.x), y: @from.y + share * (@to.y - @from.y) }
}

// The x that a point would have if the shape were stood upright.
fn Shape.upright(self, point: Point) -> F64 { point.x + @lean * (point.y - @top) }

// The first and last share of the way at which a steady move is between two limits.
fn shares_between(from: F64, to: F64, low: F64, high: F64) -> (F64, F64)? {
  if from == to {
    return if low <= from < high { (0.0, 1.0) } else { none }
  }

  (at_low, at_high) = ((low - from) / (to - from), (high - from) / (to - from))
  (min(at_low, at_high), max(at_low, at_high))
}
