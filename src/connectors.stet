// Suggests tails, and the necks that join balloons.
import ./geometry { Oval, Point, PositiveLength, Quad, Rect, segment }
import ./outline { Outline, Tail }
import ./ray { Ray, distance }
import ./scene { Panel, Region }
import ./separation { plainly_cross }

// A speaker's mouth, and what may lie in the way of a tail that aims at it.
pub type Target {
  pub readonly mouth: Point,
  frame: Rect,
  obstacles: List<Obstacle>,
  line_height: PositiveLength,
}

// A region belongs to those whose mouths are in it.
pub type Owner = speaker | other_speaker | nobody
data Obstacle { region: Region, owner: Owner }

// A tail is obstructed if one of nobody's regions lies between its tip and the mouth.
pub data Aim { tail: Tail, length: F64, is_obstructed: Bool }

pub fn Target.new(panel: Panel, speaker: Size, line_height: PositiveLength) -> Target {
  require speaker < panel.mouths.size

  mouth = panel.mouths[speaker]
  obstacles = panel.keep_clear.map(region => Obstacle {
    region,
    owner: owner_of(region, mouth, panel.mouths),
  })

  Target { mouth, frame: panel.frame, obstacles, line_height }
}

pub fn owner_of(region: Region, mouth: Point, mouths: [Point]) -> Owner {
  if region.holds(mouth) { return :speaker }
  if mouths.any(other => region.holds(other)) { :other_speaker } else { :nobody }
}

// A tail that stops just short of the mouth, the frame or the first region in its way. Returns none
// if it would be too short to see, or would point into another speaker's face.
pub fn Target.aim_from(self, oval: Oval) -> Aim? {
  sight = try Ray.through(oval.center, @mouth)
  in_view = min(distance(oval.center, @mouth), (try sight.crossing(:rect(@frame))).leave)
  var reach = in_view, is_obstructed = false
  for obstacle in @obstacles {
    crossing = sight.crossing(obstacle.region) else continue
    if crossing.leave < 0.0 or crossing.enter > in_view { continue }
    reach = min(reach, crossing.enter)
    match obstacle.owner {
      :speaker => {}
      :other_speaker => return none
      :nobody => is_obstructed = true
    }
  }

  standoff = standoff_for(@line_height)
  to_tip = reach - standoff
  length = to_tip - (try sight.crossing(:oval(oval))).leave
  if length < standoff { return none }

  half_width = tail_half_width(min(oval.radius_x, oval.radius_y), @line_height)
  tail = Tail {
    base_start: try exit_point(sight.shifted(half_width), oval),
    tip: try sight.point_at(to_tip),
    base_end: try exit_point(sight.shifted(-half_width), oval),
  }

  Aim { tail, length, is_obstructed }
}

// How far short a tail stops, and the least that it's long. Rounding could use up less than 2.
pub fn standoff_for(line_height: PositiveLength) -> F64 { max(F64(line_height) / 2.0, 2.0) }

pub fn tail_half_width(least_radius: Int, line_height: PositiveLength) -> F64 {
  half_width_on(least_radius, F64(line_height) * 0.45)
}

// A straight band along the line between two ovals' centers.
pub fn neck_between(earlier: Oval, later: Oval, line_height: PositiveLength) -> Quad? {
  forth = try Ray.through(earlier.center, later.center)
  back = try Ray.through(later.center, earlier.center)
  least_radius = min(min(earlier.radius_x, earlier.radius_y), min(later.radius_x, later.radius_y))
  half_width = half_width_on(least_radius, F64(line_height) * 0.3)
  Quad {
    a: try exit_point(forth.shifted(half_width), earlier),
    b: try exit_point(back.shifted(-half_width), later),
    c: try exit_point(back.shifted(half_width), later),
    d: try exit_point(forth.shifted(-half_width), earlier),
  }
}

// No neck between these ovals is shorter.
pub fn shortest_neck(one: Oval, other: Oval) -> F64 {
  reach = max(one.radius_x, one.radius_y) + max(other.radius_x, other.radius_y)
  distance(one.center, other.center) - F64(reach + 1)
}

// Whether a neck from the last balloon to this center would plainly cross a region, another balloon
// or another speaker's tail. That's much quicker to see than it is to make the neck and check it.
pub fn is_walled_off(center: Point, outlines: [Outline], panel: Panel) -> Bool {
  last = outlines.last() else return false
  way = segment(last.oval.center, center)
  outlines[..outlines.size - 1].any(other => {
    (other.speaker != last.speaker
        and other.tail is some(tail)
        and plainly_cross(way, tail.shape()))
      or plainly_cross(way, :oval(other.oval))
  }) or panel.keep_clear.any(region => plainly_cross(way, region.shape()))
}

// Whether a tail for the last chain would plainly cross a balloon, a neck or another speaker's
// tail.
pub fn is_barred(tail: Tail, outlines: [Outline]) -> Bool {
  last = outlines.last() else return false
  outlines.any(other => {
    plainly_cross(tail.shape(), :oval(other.oval))
      or (other.neck is some(neck) and plainly_cross(tail.shape(), :quad(neck)))
      or (other.speaker != last.speaker
        and other.tail is some(theirs)
        and plainly_cross(tail.shape(), theirs.shape()))
  })
}

// A small oval gets a thinner tail or neck, but never one whose sides round to the same line.
fn half_width_on(least_radius: Int, wanted: F64) -> F64 {
  max(min(wanted, F64(least_radius) / 2.0), 0.75)
}

// Near the end of a slender oval, a ray runs along the edge, so rounding can put a point outside
// even if it's a long way back. These go on doubling to the largest radius.
const insets: List<F64> = [0.0] + List.filled_by(22, step => 0.5 * 2.0.powi(step))

// A whole point that's just inside the oval, where the ray leaves it.
fn exit_point(ray: Ray, oval: Oval) -> Point? {
  crossing = try ray.crossing(:oval(oval))
  middle = (crossing.enter + crossing.leave) / 2.0
  for inset in insets {
    point = try ray.point_at(max(crossing.leave - inset, middle))
    if oval.holds(point) { return point }
  }

  none
}
