// What's drawn for one balloon, apart from its text.
import ./geometry { Oval, Point, Quad, Shape }

// A triangle. Its base is just inside the balloon, so that the two merge when they're filled.
pub data Tail { base_start: Point, tip: Point, base_end: Point }

// The neck runs from just inside the previous balloon to just inside this one.
pub data Outline { speaker: Size, oval: Oval, tail: Tail?, neck: Quad? }

pub fn Tail.shape(self) -> Shape {
  :quad(Quad { a: @base_start, b: @tip, c: @base_end, d: @base_end })
}

// Whether the tail leaves the oval, and ends within a unit of the line from its center to the
// mouth, ahead of its base.
pub fn Tail.points(self, from: Oval, mouth: Point) -> Bool {
  center = from.center
  (across, down) = (mouth.x - center.x, mouth.y - center.y)
  drift = (@tip.x - center.x) * down - (@tip.y - center.y) * across
  from.holds(@base_start)
    and from.holds(@base_end)
    and not from.holds(@tip)
    and min(center.x, mouth.x) <= @tip.x <= max(center.x, mouth.x)
    and min(center.y, mouth.y) <= @tip.y <= max(center.y, mouth.y)
    and drift.abs() <= max(across.abs(), down.abs())
    and @is_ahead_of(@base_start, mouth)
    and @is_ahead_of(@base_end, mouth)
}

// At a shallow angle to a flat oval, a corner of the base can reach past the tip.
fn Tail.is_ahead_of(self, corner: Point, mouth: Point) -> Bool {
  (@tip.x - corner.x) * (mouth.x - @tip.x) + (@tip.y - corner.y) * (mouth.y - @tip.y) > 0
}

// Whether the neck has one end in each oval.
pub fn joins(neck: Quad, earlier: Oval, later: Oval) -> Bool {
  earlier.holds(neck.a) and later.holds(neck.b) and later.holds(neck.c) and earlier.holds(neck.d)
}
