// Rules out places for the scanner: a whole cell of centers at once, for every balloon that has a
// given word.
//
// It's never wrong to do so, in any unit. So it doesn't try a sample balloon, which rounding could
// deny a tail where a larger one has one. It only uses what's true of them all, with a margin.
import ./connectors { owner_of, standoff_for, tail_half_width }
import ./geometry { Length, Oval, Point, PositiveLength, Rect }
import ./ray { Ray, distance }
import ./rules { is_much_nearer }
import ./scene { Lettering, Panel, Region }
import ./separation { are_apart }

pub type Exclusions {
  panel: read Panel,
  mouth: Point,
  lettering: Lettering,
  cores: List<Core>,  // Those with the thinnest tails are first.
  blocks: List<Block>,
  hurdles: List<Hurdle>,
}

// Every balloon has one of the cores inside it. `centers` are where this one is inside the frame.
data Core { radius_x: PositiveLength, radius_y: PositiveLength, centers: Rect }

// A region or a mouth, as all that's within an oval's radii of a box.
data Block { box: Rect, radius_x: Length = 0, radius_y: Length = 0 }

// No part of the region is farther from the mouth than `reach`. A face is another speaker's.
data Hurdle { region: Region, reach: F64, is_face: Bool }

pub fn Exclusions.new(
  panel: Panel,
  speaker: Size,
  word_width: Length,
  lettering: Lettering,
) -> Exclusions {
  require speaker < panel.mouths.size

  mouth = panel.mouths[speaker]
  hurdles = panel.keep_clear.map(region => Hurdle {
    region,
    reach: block_of(region).reach_from(mouth),
    is_face: owner_of(region, mouth, panel.mouths) == :other_speaker
      and not are_apart(panel.frame.shape(), region.shape(), 0),
  })

  blocks = panel.keep_clear.map(region => block_of(region))
    + panel.mouths.map(point => Block { box: point.cell() })
  cores = cores_for(word_width, panel.frame, lettering)
  Exclusions { panel, mouth, lettering, cores, blocks, hurdles }
}

fn block_of(region: Region) -> Block {
  match region {
    :rect(box) => Block { box }
    :oval(Oval { center, radius_x, radius_y }) => Block { box: center.cell(), radius_x, radius_y }
  }
}

fn Block.reach_from(self, point: Point) -> F64 {
  across = max(point.x - @box.left, @box.right - point.x)
  down = max(point.y - @box.top, @box.bottom - point.y)
  F64(across).hypot(F64(down)) + F64(max(@radius_x, @radius_y))
}

const core_count = 32

// An oval holds the word's corners, so the more of its height the word takes, the wider it is. Each
// core is for a range of those shares, and is as narrow as the first and as flat as the last.
fn cores_for(word_width: Length, frame: Rect, lettering: Lettering) -> List<Core> {
  room = frame.inset(lettering.gap) else return []
  (across, down) = (word_width.ceil_div(2), lettering.line_height.ceil_div(2))
  whole = core_count * core_count
  var cores = List<Core>()
  for step in 0..core_count {
    wide = (across * across * whole / (whole - step * step)).isqrt() + 1
    tall = max((down * core_count).ceil_div(step + 1), down + 1)
    radius_x = PositiveLength.of(wide + lettering.padding) else continue
    radius_y = PositiveLength.of(tall + lettering.padding) else continue
    centers = room.centers_for(radius_x, radius_y) else continue
    cores.push(Core { radius_x, radius_y, centers })
  }

  cores.dedup()
  cores.sort_by(core => min(core.radius_x, core.radius_y))
  cores
}

pub fn Exclusions.could_hold_word(self, oval: Oval) -> Bool {
  @cores.any(core => core.radius_x <= oval.radius_x and core.radius_y <= oval.radius_y)
}

// If this is true, no such balloon with its center in the cell has room and a good tail. The cell
// is inside the frame.
pub fn Exclusions.rules_out(self, cell: Rect) -> Bool {
  fan = Fan.of(@mouth, cell) else return not @cores.any(core => @might_fit(core, cell))
  standoff = standoff_for(@lettering.line_height)
  @stops_in(fan).all(stop => {
    tips = Stretch { near: stop.near + standoff, far: stop.far + standoff }
    if fan.box_around(tips) is some(box) and @misleads_all_over(box) { return true }

    // Of the cores that have room, and leave enough for a tail, this has the best chance.
    thinnest = @cores.first_where(core => {
      fan.centers.far - fan.least_radius(core) - tips.near + slack >= standoff
        and @might_fit(core, cell)
    }) else return true

    @every_tail_grazes(fan, tips, min(thinnest.radius_x, thinnest.radius_y))
  })
}

// Whether the core might be inside the frame, and clear of all else, somewhere in the cell.
fn Exclusions.might_fit(self, core: Core, cell: Rect) -> Bool {
  centers = cell.overlap(core.centers) else return false
  not @blocks.any(block => block.is_in_the_way(core, centers, @lettering.gap))
}

const most_turns = 16

// The centers that are too close make a convex shape, which has the block's symmetry. So it's
// enough to find a point of its edge that's as far out, both ways, as the cell's farthest corner.
fn Block.is_in_the_way(self, core: Core, cell: Rect, gap: Length) -> Bool {
  across = max(@box.left - cell.left, cell.right - @box.right)
  down = max(@box.top - cell.top, cell.bottom - @box.bottom)
  if across > @radius_x + gap + core.radius_x or down > @radius_y + gap + core.radius_y {
    return false
  }

  if across <= 0 or down <= 0 { return true }
  ovals = [(@radius_x, @radius_y), (gap, gap), (core.radius_x, core.radius_y)]
  var low = 0.0, high = 1.0
  for _ in 0..most_turns {
    // Its edge faces this way at the sum of the points where these ovals do.
    turn = (low + high) / 2.0
    var x = 0.0, y = 0.0
    for (radius_x, radius_y) in ovals {
      (wide, tall) = (F64(radius_x) * (1.0 - turn), F64(radius_y) * turn)
      length = (wide * wide + tall * tall).sqrt()
      if length == 0.0 { continue }
      x += F64(radius_x) * wide / length
      y += F64(radius_y) * tall / length
    }

    (is_beside, is_above) = (F64(across) + slack > x, F64(down) + slack > y)
    if is_beside == is_above { return not is_beside }
    if is_beside { high = turn } else { low = turn }
  }

  false
}

// This is far more than the error in any float here.
const slack = 0.001

// Rounding to a whole point moves a tail's corner by less than this.
const rounding = 0.71

// Distances from the mouth.
data Stretch { near: F64, far: F64 }

// The lines from a mouth to a cell's points. None is more than `spread` radians from `middle`.
type Fan { middle: Ray, spread: F64, centers: Stretch }

// Returns none if the cell is too near the mouth to tell which way it lies.
fn Fan.of(mouth: Point, cell: Rect) -> Fan? {
  center = cell.middle()
  (length, radius) = (distance(mouth, center), distance(center, Point(cell.right, cell.bottom)))
  if radius >= length { return none }
  Fan {
    middle: try Ray.through(mouth, center),
    spread: (radius / length).asin(),
    centers: Stretch { near: length - radius, far: length + radius },
  }
}

// How far a line can be from the middle one, within this distance of the mouth.
fn Fan.blur(self, reach: F64) -> F64 { @spread * min(reach, @centers.far) + slack }

// No line is inside the core for less than this, from its center to its edge.
fn Fan.least_radius(self, core: Core) -> F64 {
  (wide, tall) = (F64(core.radius_x), F64(core.radius_y))
  1.0 / (1.0 / @middle.radius_of(wide, tall) + @spread / min(wide, tall))
}

// Has every whole point that a tip in this stretch of a line could be rounded to.
fn Fan.box_around(self, tips: Stretch) -> Rect? {
  @middle.box_around(tips.near, tips.far, @blur(tips.far))
}

// A tail stops for the frame, a region or the mouth. This gives a stretch for each that it might
// stop for, and none if another speaker's face is across every line.
fn Exclusions.stops_in(self, fan: Fan) -> List<Stretch> {
  Stretch { near, far } = fan.centers
  var edge = Stretch { near: 0.0, far: 0.0 }, tip_error = 0.0
  if not @panel.frame.holds(@mouth) {
    (frame, blur) = (Region.rect(@panel.frame), fan.blur(far))
    edge.near = max(fan.middle.crossing(frame, blur)?.enter else 0.0, 0.0)
    edge.far = fan.middle.crossing(frame, -blur)?.enter else far
    tip_error = rounding  // Outside the frame, a face only counts if it's in the way of the tip.
  }

  var stops: List<Stretch> = [edge], least = edge.near
  for Hurdle { region, reach, is_face } in @hurdles {
    blur = fan.blur(reach)
    maybe = fan.middle.crossing(region, blur) else continue
    if not maybe.meets(0.0, far) { continue }
    if not is_face { stops.push(Stretch { near: maybe.enter, far: maybe.leave }) }
    margin = if is_face { blur + tip_error } else { blur }
    surely = fan.middle.crossing(region, -margin) else continue
    if not surely.meets(0.0, near) { continue }
    if is_face { return [] }
    least = max(least, min(surely.leave, near))
  }

  stops.filter(stop => stop.far >= least).map(stop => {
    Stretch { near: max(stop.near, least), far: min(stop.far, far) }
  })
}

// Each mouth misleads from a convex set of tips, so the corners speak for the rest.
fn Exclusions.misleads_all_over(self, tips: Rect) -> Bool {
  Rect { left, top, right, bottom } = tips
  corners = [Point(left, top), Point(right, bottom), Point(right, top), Point(left, bottom)]
  is_in_view = @panel.frame.holds(@mouth)
  @panel.mouths.any(other => {
    @panel.frame.holds(other)
      and (corners.all(tip => other.is_on_the_way(tip, @mouth))
        or (is_in_view and corners.all(tip => is_much_nearer(tip, other, @mouth))))
  })
}

// A tail is at most half as wide as its balloon, so its base is at least this share of the radius
// from the center. It's the cosine of 30 degrees, rounded down.
const base_share = 0.86

// Moving the corners of a base back to whole points inside its balloon takes off less than this.
const base_rounding = 3.5

// Whether every balloon in the fan that's at least this round would have its tail on a region. They
// all cover one thin wedge, along with their tails, so it's enough that a region cuts a side of it.
fn Exclusions.every_tail_grazes(self, fan: Fan, tips: Stretch, radius: PositiveLength) -> Bool {
  half_width = tail_half_width(radius, @lettering.line_height)
  if half_width <= 2.0 * rounding { return false }  // Rounding could leave it any shape.

  // The wedge starts and ends as far from the mouth as any tip and any base can be.
  base = fan.centers.far - (base_share * F64(radius) - base_rounding)
  length = min(base, fan.centers.near) - tips.far - rounding
  if length <= 0.0 { return false }

  tip = @farthest_tip(fan, tips)
  [1.0, -1.0].any(sign => {
    corner = fan.middle.advanced(base).shifted(sign * (half_width - rounding))
    side = tip.start.toward(corner)
    @hurdles.any(hurdle => {
      side.crossing(hurdle.region, -fan.blur(hurdle.reach) - tip.error) is some(crossing)
        and crossing.meets(0.0, length)
    })
  })
}

// A tip is at the start of the ray, or as much as `error` from there once it's rounded.
data Tip { start: Ray, error: F64 }

// In a crowd a tail can miss a face by under a unit, so it pays to know just where a tip is rounded
// to. That's known if the fan has a single center, and its tips all round to one point.
fn Exclusions.farthest_tip(self, fan: Fan, tips: Stretch) -> Tip {
  if fan.spread == 0.0
      and fan.box_around(tips) is some(box)
      and box == box.middle().cell()
      and Ray.through(box.middle(), @mouth) is some(exact) {
    return Tip { start: exact, error: 0.0 }
  }

  Tip { start: fan.middle.advanced(tips.far), error: rounding }
}
