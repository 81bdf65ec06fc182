// Looks all over a panel for somewhere that a balloon could be, with a good tail.
import ./connectors { Target }
import ./geometry { Length, Oval, Point, PositiveLength, Rect }
import ./lookout { Lookout }
import ./outline { Outline }
import ./rules { extended, is_misleading }
import ./scene { Lettering, Panel }

// Past this many cells of one size, or this many ovals, a chain gets the benefit of the doubt.
const most_cells_for_tail = 1 << 14
const most_ovals = 1 << 12

// If this is false, no balloon that has a word of this width has room and a good tail anywhere.
pub fn could_have_tail(
  panel: Panel,
  speaker: Size,
  word_width: Length,
  lettering: Lettering,
) -> Bool {
  require speaker < panel.mouths.size

  scout = Scout.of(panel, speaker, word_width, lettering) else return false
  var ovals_left: Size = most_ovals
  scout.scan(most_cells_for_tail, Int.max_value(), center => {
    scout.might_have_tail(center, edit ovals_left)
  }) is not :nowhere
}

// README.md promises every whole point of a frame up to this area, and otherwise a spot with this
// fraction of its longer side to spare. Tighter ones are looked for while there are few cells.
const small_area = 500_000
const steps_per_side = 350
const most_cells_for_site = 1 << 10
const most_long_shots = 1 << 10

// A center that's wanted, and at which a balloon with a word of this width might have a good tail.
pub fn find_site(
  panel: Panel,
  speaker: Size,
  word_width: Length,
  lettering: Lettering,
  is_wanted: pure fn(Point) -> Bool,
) -> Point? {
  require speaker < panel.mouths.size

  scout = try Scout.of(panel, speaker, word_width, lettering)
  (width, height) = (panel.frame.width(), panel.frame.height())
  step = if width * height <= small_area { 0 } else { max(width, height) / steps_per_side }

  // Rounding can deny the least oval a tail where a real one has it. Such a center comes last.
  var fallback: Point? = none, tries = 0
  finding = scout.scan(most_cells_for_site, step, center => {
    if scout.has_good_tail(scout.oval_at(center)) { return is_wanted(center) }
    if fallback is none and tries < most_long_shots {
      tries += 1
      if is_wanted(center) { fallback = center }
    }

    false
  })

  if finding is :site(center) { center } else { fallback }
}

// The radii are those of an oval that only just spans the word, and it's in the frame at `centers`.
type Scout {
  panel: read Panel,
  speaker: Size,
  target: Target,
  lookout: Lookout,
  gap: Length,
  radius_x: PositiveLength,
  radius_y: PositiveLength,
  centers: Rect,
}
  claim @speaker < @panel.mouths.size

// Returns none if the frame is too small for the word.
fn Scout.of(panel: Panel, speaker: Size, word_width: Length, lettering: Lettering) -> Scout? {
  require speaker < panel.mouths.size

  radius_x = try PositiveLength.of(max(word_width / 2 + lettering.padding, 1))
  radius_y = try PositiveLength.of(max(lettering.line_height / 2 + lettering.padding, 1))
  Scout {
    panel,
    speaker,
    target: Target(panel, speaker, lettering.line_height),
    lookout: Lookout(panel, speaker, word_width, lettering),
    gap: lettering.gap,
    radius_x,
    radius_y,
    centers: try (try panel.frame.inset(lettering.gap)).centers_for(radius_x, radius_y),
  }
}

// A panel's sides are under 2^21 long, so this many halvings bring it down to single points.
const most_halvings = 42

type Finding = site(Point) | nowhere | unsure

// Tries the middles of smaller and smaller cells, and drops those that are ruled out. When there
// are too many, it gives up on those that are under `step` across, so its work doesn't grow with
// the unit.
fn Scout.scan(self, most_cells: Size, step: Int, is_site: fn(Point) -> Bool) -> Finding {
  var cells: List<Rect> = [@centers], has_given_up = false
  for _ in 0..=most_halvings {
    var smaller = List<Rect>()
    for cell in cells {
      if @lookout.rules_out(cell) { continue }
      center = cell.middle()
      is_open = cell == center.cell() or not @lookout.rules_out(center.cell())
      if is_open and is_site(center) { return :site(center) }
      halves = halves_of(cell) else continue
      if cells.size > most_cells and max(cell.width(), cell.height()) < step {
        has_given_up = true
      } else {
        smaller.extend(halves)
      }
    }

    cells = smaller
  }

  if has_given_up { :unsure } else { :nowhere }
}

fn Scout.oval_at(self, center: Point) -> Oval {
  Oval { center, radius_x: @radius_x, radius_y: @radius_y }
}

// Where rounding decides the matter, this tries every oval that the frame has room for, if there
// aren't too many.
fn Scout.might_have_tail(self, center: Point, edit ovals_left: Size) -> Bool {
  room = @panel.frame.inset(@gap)?.around(center) else return false
  (widest, tallest) = (room.width() / 2, room.height() / 2)
  count = max(widest - @radius_x + 1, 0) * max(tallest - @radius_y + 1, 0)
  if count > ovals_left { return true }
  ovals_left -= count
  for radius_y in @radius_y..=tallest {
    for radius_x in @radius_x..=widest {
      oval = Oval { center, radius_x, radius_y }
      if @lookout.could_hold_word(oval) and @has_good_tail(oval) { return true }
    }
  }

  false
}

fn Scout.has_good_tail(self, oval: Oval) -> Bool {
  tail = @target.aim_from(oval)?.tail else return false
  not is_misleading(tail.tip, @target.mouth, @panel)
    and extended([], Outline { speaker: @speaker, oval, tail, neck: none }, @panel, @gap)
      is not none
}

// A cell has the points on its edges, so its halves share none. A single point has no halves.
fn halves_of(cell: Rect) -> [Rect; 2]? {
  Point { x, y } = cell.middle()
  if cell.width() > cell.height() {
    return [Rect { ..cell, right: x }, Rect { ..cell, left: x + 1 }]
  }

  if cell.height() == 0 { return none }
  [Rect { ..cell, bottom: y }, Rect { ..cell, top: y + 1 }]
}

// Whether a balloon that starts with a word of this width would plainly be outside the frame, or on
// a region, if it had this center.
pub fn has_no_room(center: Point, word_width: Length, panel: Panel, lettering: Lettering) -> Bool {
  room = panel.frame.inset(lettering.gap) else return true
  (across, down) = (word_width / 2, lettering.line_height / 2)
  Point { x, y } = center
  if x - across < room.left
      or x + across > room.right
      or y - down < room.top
      or y + down > room.bottom {
    return true
  }

  [Point(x - across, y), Point(x + across, y), Point(x, y - down), Point(x, y + down), center].any(
    point => { panel.keep_clear.any(region => region.holds(point)) }
  )
}
