// The inspector's geometry, which walks around each shape's edge. It uses none of the package's.
import balloons { Oval, Point, Rect, Region }
import math { tau }

pub data Dot { x: F64, y: F64 }
pub type Figure = ellipse(Oval) | polygon(List<Point>)

data Side { from: Dot, to: Dot }

const steps = 48

pub fn figure_of(region: Region) -> Figure {
  match region {
    :rect(rect) => :polygon(corners(rect))
    :oval(oval) => :ellipse(oval)
  }
}

pub fn meet(one: Figure, other: Figure) -> Bool {
  if edge(one).any(at => has(other, at)) or edge(other).any(at => has(one, at)) { return true }

  // Thin figures can cross between two steps of the walk.
  other_sides = sides(other)
  sides(one).any(side => other_sides.any(across => side.splits(across) and across.splits(side)))
}

// The distance between the edges of two figures, if those don't cross. An ellipse's sides cut
// inside it, by up to a 400th of its radius.
pub fn clearance(one: Figure, other: Figure) -> F64 {
  var least = F64.infinity()
  other_sides = sides(other)
  for side in sides(one) {
    for other_side in other_sides {
      least = min(least, min(side.distance_to(other_side.from), other_side.distance_to(side.from)))
    }
  }

  least
}

// Whether the figure is all on one line, so that filling it would show nothing.
pub fn is_flat(figure: Figure) -> Bool {
  all_sides = sides(figure)
  all_sides.all(side => all_sides.all(other => side.turn_to(other.from) == 0.0))
}

fn sides(figure: Figure) -> List<Side> {
  dots = match figure {
    :ellipse(_) => edge(figure)
    :polygon(points) => points.map(point => dot(point))
  }

  List.filled_by(dots.size, i => Side { from: dots[i], to: dots[(i + 1) % dots.size] })
}

// Positive for a dot on one side, and negative on the other.
fn Side.turn_to(self, at: Dot) -> F64 {
  (@to.x - @from.x) * (at.y - @from.y) - (@to.y - @from.y) * (at.x - @from.x)
}

fn Side.splits(self, other: Side) -> Bool { @turn_to(other.from) * @turn_to(other.to) < 0.0 }

fn Side.distance_to(self, at: Dot) -> F64 {
  (across, down) = (@to.x - @from.x, @to.y - @from.y)
  (x, y) = (at.x - @from.x, at.y - @from.y)
  if @from == @to { return x.hypot(y) }
  share = ((x * across + y * down) / (across * across + down * down)).clamp(0.0, 1.0)
  (x - across * share).hypot(y - down * share)
}

pub fn edge(figure: Figure) -> List<Dot> {
  match figure {
    :ellipse(oval) => List.filled_by(steps, step => {
      angle = tau * F64(step) / F64(steps)
      Dot {
        x: F64(oval.center.x) + F64(oval.radius_x) * angle.cos(),
        y: F64(oval.center.y) + F64(oval.radius_y) * angle.sin(),
      }
    })
    :polygon(points) => List.filled_by(steps * points.size, step => {
      (from, to) = (dot(points[step / steps]), dot(points[(step / steps + 1) % points.size]))
      share = F64(step % steps) / F64(steps)
      Dot { x: from.x + (to.x - from.x) * share, y: from.y + (to.y - from.y) * share }
    })
  }
}

pub fn has(figure: Figure, at: Dot) -> Bool {
  match figure {
    :ellipse(oval) => {
      across = (at.x - F64(oval.center.x)) * F64(oval.radius_y)
      down = (at.y - F64(oval.center.y)) * F64(oval.radius_x)
      across * across + down * down <= F64(oval.radius_x * oval.radius_y).powi(2)
    }
    :polygon(points) => is_among(points, at) and is_on_one_side(points, at)
  }
}

// A flat polygon's sides alone would let in the whole line that it's on.
fn is_among(points: [Point], at: Dot) -> Bool {
  points.any(point => F64(point.x) <= at.x)
    and points.any(point => F64(point.x) >= at.x)
    and points.any(point => F64(point.y) <= at.y)
    and points.any(point => F64(point.y) >= at.y)
}

fn is_on_one_side(points: [Point], at: Dot) -> Bool {
  turns = sides(:polygon(points)).map(side => side.turn_to(at))
  turns.all(turn => turn <= 0.0) or turns.all(turn => turn >= 0.0)
}

pub fn corners(rect: Rect) -> List<Point> {
  Rect { left, top, right, bottom } = rect
  [Point(left, top), Point(right, top), Point(right, bottom), Point(left, bottom)]
}

pub fn dot(point: Point) -> Dot { Dot { x: F64(point.x), y: F64(point.y) } }
pub fn length(from: Point, to: Point) -> F64 { F64(to.x - from.x).hypot(F64(to.y - from.y)) }

// How many degrees a path through three points turns by.
pub fn bend(from: Point, via: Point, to: Point) -> F64 {
  (first, second, direct) = (length(from, via), length(via, to), length(from, to))
  cosine = (direct * direct - first * first - second * second) / (2.0 * first * second)
  cosine.clamp(-1.0, 1.0).acos().to_degrees()
}
