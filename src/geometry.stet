// Points and shapes, in whole units of the caller's choice. x grows to the right, and y downward.

// Within this range, the squares that `separation` compares fit in 64 bits.
pub const max_coordinate = 1_000_000

pub type Coordinate = Int where -max_coordinate <= it <= max_coordinate
pub type Length = Int where 0 <= it <= max_coordinate
pub type PositiveLength = Int where 1 <= it <= max_coordinate

pub data Point { x: Coordinate, y: Coordinate }

pub data Rect { left: Coordinate, top: Coordinate, right: Coordinate, bottom: Coordinate }
  where left <= right and top <= bottom

// An upright ellipse.
pub data Oval { center: Point, radius_x: PositiveLength, radius_y: PositiveLength }

// All that lies between four corners. Repeating a corner gives a triangle, a segment or a point.
pub data Quad { a: Point, b: Point, c: Point, d: Point }

pub type Shape = oval(Oval) | quad(Quad)

pub fn Point.new(x: Coordinate, y: Coordinate) -> Point { Point { x, y } }

pub fn Point.shape(self) -> Shape { :quad(Quad { a: self, b: self, c: self, d: self }) }

pub fn Point.cell(self) -> Rect { Rect { left: @x, top: @y, right: @x, bottom: @y } }

pub fn Point.squared_distance_to(self, other: Point) -> Int {
  (across, down) = (other.x - @x, other.y - @y)
  across * across + down * down
}

// Whether a path by way of this point turns here by less than 1 in 2, which is about 26 degrees.
pub fn Point.is_on_the_way(self, from: Point, to: Point) -> Bool {
  (in_x, in_y) = (@x - from.x, @y - from.y)
  (out_x, out_y) = (to.x - @x, to.y - @y)
  2 * (in_x * out_y - in_y * out_x).abs() < in_x * out_x + in_y * out_y
}

pub fn segment(from: Point, to: Point) -> Shape { :quad(Quad { a: from, b: to, c: to, d: from }) }

pub fn Rect.width(self) -> Int { @right - @left }
pub fn Rect.height(self) -> Int { @bottom - @top }

pub fn Rect.middle(self) -> Point { Point(@left + @width() / 2, @top + @height() / 2) }

// The points that are in both, or none if there are none.
pub fn Rect.overlap(self, other: Rect) -> Rect? {
  (left, right) = (max(@left, other.left), min(@right, other.right))
  (top, bottom) = (max(@top, other.top), min(@bottom, other.bottom))
  if left > right or top > bottom { none } else { Rect { left, top, right, bottom } }
}

// Where an oval of this size is inside, or none if it's too large.
pub fn Rect.centers_for(self, radius_x: Length, radius_y: Length) -> Rect? {
  (left, right) = (@left + radius_x, @right - radius_x)
  (top, bottom) = (@top + radius_y, @bottom - radius_y)
  if left > right or top > bottom { none } else { Rect { left, top, right, bottom } }
}

// What's left inside a margin, or none if that's nothing.
pub fn Rect.inset(self, margin: Length) -> Rect? {
  claim if result is some(inner) {
    inner.left - @left == margin
      and inner.top - @top == margin
      and @right - inner.right == margin
      and @bottom - inner.bottom == margin
  }

  if min(@width(), @height()) <= 2 * margin { return none }
  Rect {
    left: @left + margin,
    top: @top + margin,
    right: @right - margin,
    bottom: @bottom - margin,
  }
}

// The largest part of this that's centered on the point, or none if the point is outside.
pub fn Rect.around(self, center: Point) -> Rect? {
  if not @holds(center) { return none }
  across = min(center.x - @left, @right - center.x)
  down = min(center.y - @top, @bottom - center.y)
  Rect {
    left: center.x - across,
    top: center.y - down,
    right: center.x + across,
    bottom: center.y + down,
  }
}

pub fn Rect.shape(self) -> Shape {
  :quad(Quad {
    a: Point(@left, @top),
    b: Point(@right, @top),
    c: Point(@right, @bottom),
    d: Point(@left, @bottom),
  })
}

// Whether the point is inside or on the edge.
pub fn Rect.holds(self, point: Point) -> Bool {
  @left <= point.x <= @right and @top <= point.y <= @bottom
}

// Whether no part of the shape is outside.
pub fn Rect.encloses(self, shape: Shape) -> Bool {
  match shape {
    :oval(oval) => {
      @left <= oval.left()
        and oval.right() <= @right
        and @top <= oval.top()
        and oval.bottom() <= @bottom
    }
    :quad(quad) => @holds(quad.a) and @holds(quad.b) and @holds(quad.c) and @holds(quad.d)
  }
}

pub fn Oval.left(self) -> Int { @center.x - @radius_x }
pub fn Oval.right(self) -> Int { @center.x + @radius_x }
pub fn Oval.top(self) -> Int { @center.y - @radius_y }
pub fn Oval.bottom(self) -> Int { @center.y + @radius_y }

// Whether the point is inside or on the edge.
pub fn Oval.holds(self, point: Point) -> Bool {
  across = i128((point.x - @center.x) * @radius_y)
  down = i128((point.y - @center.y) * @radius_x)
  limit = i128(@radius_x * @radius_y)
  across * across + down * down <= limit * limit
}
