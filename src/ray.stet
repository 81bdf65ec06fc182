// Where a straight line enters and leaves a region. This is in floats, so it only suggests shapes.
import ./geometry { Coordinate, Oval, Point, Rect }
import ./scene { Region }

// A start, and a direction of length 1.
pub type Ray { x: F64, y: F64, across: F64, down: F64 }

// Distances along a ray, which are negative behind its start.
pub data Crossing { enter: F64, leave: F64 }

// Whether any of it is between these distances.
pub fn Crossing.meets(self, start: F64, end: F64) -> Bool { @enter <= end and @leave >= start }

pub fn distance(from: Point, to: Point) -> F64 { F64(from.squared_distance_to(to)).sqrt() }

// Returns none if the points are the same.
pub fn Ray.through(from: Point, to: Point) -> Ray? {
  if from == to { return none }
  length = distance(from, to)
  Ray {
    x: F64(from.x),
    y: F64(from.y),
    across: F64(to.x - from.x) / length,
    down: F64(to.y - from.y) / length,
  }
}

// A parallel ray, to one side.
pub fn Ray.shifted(self, offset: F64) -> Ray {
  Ray { ..self, x: @x - @down * offset, y: @y + @across * offset }
}

// The same ray, from farther along.
pub fn Ray.advanced(self, along: F64) -> Ray {
  Ray { ..self, x: @x + @across * along, y: @y + @down * along }
}

// The ray from this one's start to the other's, which is somewhere else.
pub fn Ray.toward(self, other: Ray) -> Ray {
  (across, down) = (other.x - @x, other.y - @y)
  length = (across * across + down * down).sqrt()
  Ray { ..self, across: across / length, down: down / length }
}

// How far it is from an oval's center to its edge, in this direction.
pub fn Ray.radius_of(self, radius_x: F64, radius_y: F64) -> F64 {
  1.0 / ((@across / radius_x).powi(2) + (@down / radius_y).powi(2)).sqrt()
}

// The nearest whole point, or none if that's outside the range of coordinates.
pub fn Ray.point_at(self, along: F64) -> Point? {
  Point(try rounded(@x + @across * along), try rounded(@y + @down * along))
}

// Has all that's within `margin` of this part of the ray, once that's rounded to whole points.
pub fn Ray.box_around(self, start: F64, end: F64, margin: F64) -> Rect? {
  left = try rounded(@x + min(@across * start, @across * end) - margin)
  right = try rounded(@x + max(@across * start, @across * end) + margin)
  top = try rounded(@y + min(@down * start, @down * end) - margin)
  bottom = try rounded(@y + max(@down * start, @down * end) + margin)
  if left <= right and top <= bottom { Rect { left, top, right, bottom } } else { none }
}

fn rounded(value: F64) -> Coordinate? { Coordinate.of(try value.round().to_int()) }

// Returns none if the ray's line misses the region. That's first grown by at least `margin` all
// around, or shrunk by at least as much if it's negative.
pub fn Ray.crossing(self, region: Region, margin: F64 = 0.0) -> Crossing? {
  match region {
    :rect(rect) => @cross_rect(rect, margin)
    :oval(oval) => @cross_oval(oval, margin)
  }
}

fn Ray.cross_rect(self, rect: Rect, margin: F64) -> Crossing? {
  columns = try cross_band(@x, @across, F64(rect.left) - margin, F64(rect.right) + margin)
  rows = try cross_band(@y, @down, F64(rect.top) - margin, F64(rect.bottom) + margin)
  both = Crossing { enter: max(columns.enter, rows.enter), leave: min(columns.leave, rows.leave) }
  if both.enter <= both.leave { both } else { none }
}

fn cross_band(start: F64, speed: F64, low: F64, high: F64) -> Crossing? {
  if low > high { return none }
  if speed == 0.0 {
    if start < low or start > high { return none }
    return Crossing { enter: -F64.infinity(), leave: F64.infinity() }
  }

  (at_low, at_high) = ((low - start) / speed, (high - start) / speed)
  Crossing { enter: min(at_low, at_high), leave: max(at_low, at_high) }
}

// Squeezes the picture until the oval is the unit circle, and solves the quadratic there.
fn Ray.cross_oval(self, oval: Oval, margin: F64) -> Crossing? {
  scale = 1.0 + margin / F64(min(oval.radius_x, oval.radius_y))
  if scale <= 0.0 { return none }
  (wide, tall) = (F64(oval.radius_x) * scale, F64(oval.radius_y) * scale)
  (x, y) = ((@x - F64(oval.center.x)) / wide, (@y - F64(oval.center.y)) / tall)
  (across, down) = (@across / wide, @down / tall)
  speed_squared = across * across + down * down
  discriminant = speed_squared - (x * down - y * across).powi(2)
  if discriminant < 0.0 { return none }

  middle = -(x * across + y * down) / speed_squared
  half_length = discriminant.sqrt() / speed_squared
  Crossing { enter: middle - half_length, leave: middle + half_length }
}
