// Tells whether two shapes are apart, by looking for an axis on which their shadows don't meet.
//
// The shadows are worked out in whole numbers and rounded outward, so shapes that nearly touch may
// be taken to meet, but shapes that meet are never taken to be apart.
import math { pi }
import ./geometry { Coordinate, Length, Oval, Point, Quad, Shape, max_coordinate }
import ./proofs/algebra { cauchy_schwarz, leg_is_shorter, square_grows }

part proofs/separation

// The point (x / scale, y / scale), so that claims also cover what lies between whole units.
pub spec data ExactPoint { x: Int, y: Int, scale: Int }

// How much of each of a quad's corners goes into a point.
pub spec data Weights { a: Int, b: Int, c: Int, d: Int }

// Whether the shapes have no point in common, even on their edges.
pub spec fn are_disjoint(first: Shape, second: Shape) -> Bool {
  opaque

  every point: ExactPoint { not (covers(first, point) and covers(second, point)) }
}

// Whether every point of one shape is more than `gap` from every point of the other.
pub spec fn are_spaced(first: Shape, second: Shape, gap: Int) -> Bool {
  opaque

  every one: ExactPoint {
    every other: ExactPoint {
      if covers(first, one) and covers(second, other) { are_farther_than(one, other, gap) }
    }
  }
}

spec fn are_farther_than(one: ExactPoint, other: ExactPoint, gap: Int) -> Bool {
  opaque

  across = other.x * one.scale - one.x * other.scale
  down = other.y * one.scale - one.y * other.scale
  limit = gap * one.scale * other.scale
  across * across + down * down > limit * limit
}

pub spec fn covers(shape: Shape, point: ExactPoint) -> Bool {
  point.scale > 0 and match shape {
    :oval(oval) => is_in_oval(point, oval)
    :quad(quad) => any weights: Weights { is_blend(point, quad, weights) }
  }
}

spec fn is_in_oval(point: ExactPoint, oval: Oval) -> Bool {
  across = (point.x - oval.center.x * point.scale) * oval.radius_y
  down = (point.y - oval.center.y * point.scale) * oval.radius_x
  limit = oval.radius_x * oval.radius_y * point.scale
  across * across + down * down <= limit * limit
}

pub spec fn is_blend(point: ExactPoint, quad: Quad, weights: Weights) -> Bool {
  Weights { a, b, c, d } = weights
  a >= 0
    and b >= 0
    and c >= 0
    and d >= 0
    and point.scale == a + b + c + d
    and point.x == a * quad.a.x + b * quad.b.x + c * quad.c.x + d * quad.d.x
    and point.y == a * quad.a.y + b * quad.b.y + c * quad.c.y + d * quad.d.y
}

// Whether more than `gap` was found between the shapes.
pub inline fn are_apart(first: Shape, second: Shape, gap: Length) -> Bool {
  claim if result { are_disjoint(first, second) and are_disjoint(second, first) }
  claim if result {
    are_spaced(first, second, gap) and are_spaced(second, first, gap)
  }

  // These two settle most pairs. Inlined, they come down to comparing the shapes' boxes.
  separates(horizontal, first, second, gap)
    or separates(vertical, first, second, gap)
    or are_apart_on_a_slant(first, second, gap)
}

fn are_apart_on_a_slant(first: Shape, second: Shape, gap: Length) -> Bool {
  claim if result { are_disjoint(first, second) and are_disjoint(second, first) }
  claim if result {
    are_spaced(first, second, gap) and are_spaced(second, first, gap)
  }

  if first is :oval(one) and second is :oval(other) and are_plainly_close(one, other, gap) {
    return false
  }

  if first is :oval(one) and second is :quad(quad) and surrounds(quad, one.center) { return false }
  if plainly_cross(first, second) { return false }
  compass.any(axis => separates(axis, first, second, gap))
    or has_separating_side(first, second, gap)
    or has_separating_side(second, first, gap)
}

// Whether one's center is in an oval around the other's that has both their radii and the gap. No
// axis parts such ovals, and trying them all would take half of a search's time.
pub fn are_plainly_close(one: Oval, other: Oval, gap: Length) -> Bool {
  across = F64(one.center.x - other.center.x) / F64(one.radius_x + gap + other.radius_x)
  down = F64(one.center.y - other.center.y) / F64(one.radius_y + gap + other.radius_y)
  across * across + down * down < 1.0
}

// Whether the point is plainly inside a quad that runs clockwise, as a rectangle's does. In a panel
// that's mostly kept clear, most spots are.
fn surrounds(quad: Quad, point: Point) -> Bool {
  Quad { a, b, c, d } = quad
  [(a, b), (b, c), (c, d), (d, a)].all(((from, to)) => {
    (to.x - from.x) * (point.y - from.y) > (to.y - from.y) * (point.x - from.x)
  })
}

// Whether a quad's first side runs through the other shape, as a tail in a balloon's way does. No
// axis parts those either.
pub fn plainly_cross(first: Shape, second: Shape) -> Bool {
  match (first, second) {
    (:quad(one), :quad(other)) => splits(one, other) and splits(other, one)
    (:quad(quad), :oval(oval)) | (:oval(oval), :quad(quad)) => cuts(quad, oval)
    (:oval(_), :oval(_)) => false
  }
}

// Whether the line along one's first side has an end of the other's on either side of it.
fn splits(one: Quad, other: Quad) -> Bool {
  (across, down) = (one.b.x - one.a.x, one.b.y - one.a.y)
  start = (other.a.x - one.a.x) * down - (other.a.y - one.a.y) * across
  end = (other.b.x - one.a.x) * down - (other.b.y - one.a.y) * across
  start.sign() * end.sign() < 0
}

// Squeezes the picture until the oval is the unit circle, and finds the side's nearest point there.
fn cuts(quad: Quad, oval: Oval) -> Bool {
  (wide, tall) = (F64(oval.radius_x), F64(oval.radius_y))
  (x, y) = (F64(quad.a.x - oval.center.x) / wide, F64(quad.a.y - oval.center.y) / tall)
  (across, down) = (F64(quad.b.x - quad.a.x) / wide, F64(quad.b.y - quad.a.y) / tall)
  if quad.a == quad.b { return false }
  share = (-(x * across + y * down) / (across * across + down * down)).clamp(0.0, 1.0)
  (x + across * share).powi(2) + (y + down * share).powi(2) < 0.99
}

const axis_length = 1024

type Component = Int where -axis_length <= it <= axis_length

// A direction, as a vector whose length is at most `axis_length`, and close to it.
type Axis { x: Component, y: Component }
  claim @x * @x + @y * @y <= axis_length * axis_length

// The stretch of an axis that a shape covers, multiplied by the axis's length.
data Shadow { low: Int, high: Int }

const horizontal = Axis { x: axis_length, y: 0 }
const vertical = Axis { x: 0, y: axis_length }

// The rest of sixteen axes around half a turn. Those that most often settle the matter come first.
const compass: List<Axis> =
  [4, 12, 2, 6, 10, 14, 1, 3, 5, 7, 9, 11, 13, 15].map(step => { axis_at(pi * F64(step) / 16.0) })

fn axis_at(angle: F64) -> Axis {
  normal_to(Point(0, 0), Point(far_out(-angle.sin()), far_out(angle.cos())))
}

// Scales a sine or a cosine to the range of coordinates.
fn far_out(share: F64) -> Coordinate {
  (share * F64(max_coordinate)).to_int_clamped(-max_coordinate, max_coordinate)
}

// The axis that's square to the line between two points.
fn normal_to(from: Point, to: Point) -> Axis {
  // The line is stretched first, so that rounding its length up hardly shortens the axis.
  (x, y) = ((to.y - from.y) * axis_length, (from.x - to.x) * axis_length)
  length = max(x * x + y * y - 1, 0).isqrt() + 1
  proof shrinks_to_an_axis(x, y, length)
  Axis { x: x * axis_length / length, y: y * axis_length / length }
}

// The axis that's about square to the oval's edge, where that faces the shape. Between the
// compass's axes, a huge oval would seem to cover a whole panel that it only borders.
fn normal_facing(oval: Oval, shape: Shape) -> Axis {
  point = match shape {
    :oval(other) => other.center
    :quad(quad) => quad.a
  }

  across = F64(point.x - oval.center.x) / F64(oval.radius_x * oval.radius_x)
  down = F64(point.y - oval.center.y) / F64(oval.radius_y * oval.radius_y)
  axis_at(down.atan2(across))
}

fn has_separating_side(first: Shape, second: Shape, gap: Length) -> Bool {
  claim if result { are_disjoint(first, second) and are_disjoint(second, first) }
  claim if result {
    are_spaced(first, second, gap) and are_spaced(second, first, gap)
  }

  match first {
    :oval(oval) => separates(normal_facing(oval, second), first, second, gap)
    :quad(Quad { a, b, c, d }) => [(a, b), (b, c), (c, d), (d, a)].any(((from, to)) => {
      from != to and separates(normal_to(from, to), first, second, gap)
    })
  }
}

inline fn separates(axis: Axis, first: Shape, second: Shape, gap: Length) -> Bool {
  claim if result { are_disjoint(first, second) and are_disjoint(second, first) }
  claim if result {
    are_spaced(first, second, gap) and are_spaced(second, first, gap)
  }

  one = shadow_of(first, axis)
  other = shadow_of(second, axis)
  proof parted_shadows(first, second, axis, one, other)
  proof spaced_shadows(first, second, axis, one, other, gap)
  proof spaced_shadows(second, first, axis, other, one, gap)
  max(other.low - one.high, one.low - other.high) > gap * axis_length
}

inline fn shadow_of(shape: Shape, axis: Axis) -> Shadow {
  claim falls_within(shape, axis, result)

  match shape {
    :oval(oval) => {
      across = oval.radius_x * axis.x
      down = oval.radius_y * axis.y
      is_upright = axis.x == 0 or axis.y == 0
      reach = 1
        + if is_upright { (across + down).abs() } else { (across * across + down * down).isqrt() }
      middle = axis.position_of(oval.center)
      Shadow { low: middle - reach, high: middle + reach }
    }
    :quad(quad) => {
      (a, b) = (axis.position_of(quad.a), axis.position_of(quad.b))
      (c, d) = (axis.position_of(quad.c), axis.position_of(quad.d))
      Shadow { low: min(min(a, b), min(c, d)), high: max(max(a, b), max(c, d)) }
    }
  }
}

fn Axis.position_of(self, point: Point) -> Int { @x * point.x + @y * point.y }
