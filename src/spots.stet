// The places where one speech's balloon could go if it were alone with the pinned ones that follow
// it, and how bad each looks.
//
// A cost has no unit. Lengths in it are counted in line heights, so that scale doesn't matter.
import ./connectors { Aim, Target }
import ./geometry { Oval, Point, Rect, max_coordinate }
import ./grid { Grid, Span }
import ./outline { Outline, Tail }
import ./reservation { Reservation, are_for }
import ./rules { fits_picture, is_misleading }
import ./scene { Lettering, Panel }
import ./wrap { Wrapping }

// How hard to try. Only a speech's best `shape_limit` shapes are used, if there's a limit. `thrift`
// is the cost of each line of room that a balloon leaves above it. Room along its row counts for
// `sideways` of that, since only that row needs it. But a balloon that's pulled along its row can
// shut in a later speaker, so the last effort only raises them.
pub table Effort | shape_limit: Size? | steps_per_line: Int | thrift: F64 | sideways: F64 {
  relaxed        | 4                  | 1                   | 0.05        | 0.25
  snug           | 6                  | 1                   | 1.0         | 0.25
  packed         | none               | 2                   | 8.0         | 0.25
  raised         | 2                  | 1                   | 8.0         | 0.0
}

pub const bulk_cost = 5.0
const ideal_tail_length = 1.75
const tail_length_cost = 0.4
const obstruction_cost = 8.0

// No layout may have a misleading tail, but one can stand in until a later balloon of its chain
// takes over. This outweighs the other costs, so that it never takes the place of an honest draft.
const misleading_tail_cost = 1.0e9
pub const missing_tail_cost = 2.0 * misleading_tail_cost

// Balloons look best straight above their speakers, and at least this high.
const ideal_lift = 4.0
const sag_cost = 0.4
const drift_cost = 0.1

// Spots with the same `cell` are near each other. `tail_cost` only counts if the tail is used, and
// is infinite if there's none.
pub data Spot { oval: Oval, cell: Size, cost: F64, tail: Tail?, tail_cost: F64 }

pub type Survey {
  pub readonly panel: read Panel,
  room: Rect,
  pub readonly lettering: Lettering,
  effort: Effort,
  ahead: [Reservation],
  speaker: Size,
  target: Target,
  across: Grid,
  down: Grid,
}
  claim @speaker < @panel.mouths.size and are_for(@ahead, @panel)

// `room` is the part of the frame that balloons may use.
pub fn Survey.new(
  panel: Panel,
  room: Rect,
  speaker: Size,
  lettering: Lettering,
  effort: Effort,
  ahead: [Reservation] = [],
) -> Survey {
  require speaker < panel.mouths.size
  proved require are_for(ahead, panel)

  mouth = panel.mouths[speaker]
  step = lettering.line_height.ceil_div(effort.steps_per_line)
  Survey {
    panel,
    room,
    lettering,
    effort,
    ahead,
    speaker,
    target: Target(panel, speaker, lettering.line_height),
    across: Grid(Span { low: room.left, high: room.right }, mouth.x, step),
    down: Grid(Span { low: room.top, high: room.bottom }, mouth.y, step),
  }
}

pub fn Survey.cell_count(self) -> Size { @across.band_count() * @down.band_count() }

pub spec fn Survey.is_spot_for(self, shape: Wrapping, spot: Spot) -> Bool {
  spot.cell < @cell_count() and shape.is_size_of(spot.oval)
}

// Where to try the center of a balloon of this shape, from left to right.
pub fn Survey.columns(self, shape: Wrapping) -> List<Int> {
  reach = shape.radius_x + @lettering.gap
  blocked = @region_boxes().map(box => Span { low: box.left - reach, high: box.right + reach })
  @across.centers(
    Span { low: @room.left + shape.radius_x, high: @room.right - shape.radius_x },
    blocked,
  )
}

// The same, from top to bottom.
pub fn Survey.rows(self, shape: Wrapping) -> List<Int> {
  reach = shape.radius_y + @lettering.gap
  blocked = @region_boxes().map(box => Span { low: box.top - reach, high: box.bottom + reach })
  @down.centers(
    Span { low: @room.top + shape.radius_y, high: @room.bottom - shape.radius_y },
    blocked,
  )
}

// Unlike a Rect, an oval's box may reach beyond the range of coordinates.
data Bounds { left: Edge, top: Edge, right: Edge, bottom: Edge }

type Edge = Int where -2 * max_coordinate <= it <= 2 * max_coordinate

fn Survey.region_boxes(self) -> List<Bounds> {
  @panel.keep_clear.map(region => match region {
    :rect(Rect { left, top, right, bottom }) => Bounds { left, top, right, bottom }
    :oval(oval) => Bounds {
      left: oval.left(),
      top: oval.top(),
      right: oval.right(),
      bottom: oval.bottom(),
    }
  })
}

// Returns none if the picture has no room for this shape there, or that leaves none for a pin.
pub fn Survey.spot_at(self, shape: Wrapping, x: Int, y: Int) -> Spot? {
  claim if result is some(spot) {
    @is_spot_for(shape, spot) and spot.oval.center.x == x and spot.oval.center.y == y
  }

  if not (@room.left <= x <= @room.right and @room.top <= y <= @room.bottom) { return none }
  oval = Oval { center: Point(x, y), radius_x: shape.radius_x, radius_y: shape.radius_y }
  if not fits_picture(:oval(oval), @panel, @lettering.gap) { return none }

  bare = Outline { speaker: @speaker, oval, tail: none, neck: none }
  crowding = try @cost_of_crowding(bare)
  spot = Spot {
    oval,
    cell: @down.band_of(y) * @across.band_count() + @across.band_of(x),
    cost: bulk_cost * shape.bulk + @cost_of_straying(oval.center) + @cost_of_room(oval) + crowding,
    tail: none,
    tail_cost: F64.infinity(),
  }

  aim = @target.aim_from(oval) else return spot
  if not fits_picture(aim.tail.shape(), @panel, 0) { return spot }
  with_tail = @cost_of_crowding(Outline { ..bare, tail: aim.tail }) else return spot
  Spot { ..spot, tail: aim.tail, tail_cost: @cost_of_tail(aim) + (with_tail - crowding) }
}

fn Survey.cost_of_crowding(self, outline: Outline) -> F64? {
  proved require outline.speaker == @speaker

  var total = 0.0
  for pinned in @ahead {
    total += try pinned.cost_after(outline, @panel, @lettering.gap)
  }

  total
}

// No spot for this shape with its center at this y costs less.
pub fn Survey.least_cost_in_row(self, shape: Wrapping, y: Int) -> F64 {
  bulk_cost * shape.bulk + @effort.thrift * @in_lines(F64(y) + F64(shape.radius_y - @room.top))
}

fn Survey.cost_of_straying(self, center: Point) -> F64 {
  mouth = @target.mouth
  sag = max(@in_lines(F64(center.y - mouth.y)) + ideal_lift, 0.0)
  sag_cost * sag + drift_cost * @in_lines(F64((center.x - mouth.x).abs()))
}

fn Survey.cost_of_tail(self, aim: Aim) -> F64 {
  stretch = (@in_lines(aim.length) - ideal_tail_length).abs()
  tail_length_cost * stretch
    + (if aim.is_obstructed { obstruction_cost } else { 0.0 })
    + if is_misleading(aim.tail.tip, @target.mouth, @panel) { misleading_tail_cost } else { 0.0 }
}

// No later balloon may go above this one, or before it in its row.
fn Survey.cost_of_room(self, oval: Oval) -> F64 {
  along = match @panel.direction {
    :left_to_right => oval.right() - @room.left
    :right_to_left => @room.right - oval.left()
  }

  @effort.thrift * @in_lines(F64(oval.bottom() - @room.top) + @effort.sideways * F64(along))
}

fn Survey.in_lines(self, length: F64) -> F64 { length / F64(@lettering.line_height) }
