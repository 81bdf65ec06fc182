// Looks all over a panel for somewhere that a balloon could be, with a good tail.
//
// It tries an oval that only just spans one word. That's inside any balloon that has the word and
// the same center, and its tail has the same tip, so where it has no place no such balloon does.
import ./connectors { Target }
import ./geometry { Length, Oval, Point, PositiveLength, Rect }
import ./lookout { Lookout }
import ./outline { Outline }
import ./rules { extended, is_misleading }
import ./scene { Lettering, Panel }
import ./separation { are_apart }

// A panel's sides are under 2^21 long, so this many halvings bring it down to single points.
const most_halvings = 42

// The search stops short of single points if it would have to hold more cells than this.
const most_cells = 1 << 19

// Past this many cells of one size, or this many ovals, a chain gets the benefit of the doubt.
const most_cells_in_doubt = 1 << 14
const most_ovals = 1 << 12

// If this is false, no balloon that has a word of this width has room and a good tail anywhere.
pub fn could_have_tail(
  panel: Panel,
  speaker: Size,
  word_width: Length,
  lettering: Lettering,
) -> Bool {
  require speaker < panel.mouths.size

  scout = Scout.of(panel, speaker, word_width, lettering) else return false
  var cells: List<Rect> = [scout.centers], ovals_left = most_ovals
  for _ in 0..=most_halvings {
    if cells.size > most_cells_in_doubt { return true }
    var smaller = List<Rect>()
    for cell in cells {
      if scout.lookout.rules_out(cell) { continue }
      center = cell.middle()
      if not scout.lookout.rules_out(center.cell())
          and scout.might_have_tail(center, edit ovals_left) {
        return true
      }

      if halves_of(cell) is some(halves) { smaller.extend(halves) }
    }

    cells = smaller
  }

  false
}

// A center that's wanted, and at which a balloon with a word of this width might have a good tail.
// It tries the middles of smaller and smaller cells, and drops those that are plainly blocked.
pub fn find_site(
  panel: Panel,
  speaker: Size,
  word_width: Length,
  lettering: Lettering,
  is_wanted: pure fn(Point) -> Bool,
) -> Point? {
  require speaker < panel.mouths.size

  scout = try Scout.of(panel, speaker, word_width, lettering)
  var cells: List<Rect> = [scout.centers]
  for _ in 0..=most_halvings {
    if cells.size > most_cells { break }
    var smaller = List<Rect>()
    for cell in cells {
      if scout.is_blocked(cell) { continue }
      center = cell.middle()
      if scout.has_good_tail(scout.oval_at(center)) and is_wanted(center) { return center }
      if halves_of(cell) is some(halves) { smaller.extend(halves) }
    }

    cells = smaller
  }

  none
}

// The radii are those of an oval that only just spans the word, and it's in the frame at `centers`.
type Scout {
  panel: read Panel,
  speaker: Size,
  target: Target,
  lookout: Lookout,
  gap: Length,
  radius_x: PositiveLength,
  radius_y: PositiveLength,
  centers: Rect,
}
  claim @speaker < @panel.mouths.size

// Returns none if the frame is too small for the word.
fn Scout.of(panel: Panel, speaker: Size, word_width: Length, lettering: Lettering) -> Scout? {
  require speaker < panel.mouths.size

  radius_x = try PositiveLength.of(max(word_width / 2 + lettering.padding, 1))
  radius_y = try PositiveLength.of(max(lettering.line_height / 2 + lettering.padding, 1))
  Scout {
    panel,
    speaker,
    target: Target(panel, speaker, lettering.line_height),
    lookout: Lookout(panel, speaker, word_width, lettering),
    gap: lettering.gap,
    radius_x,
    radius_y,
    centers: try (try panel.frame.inset(lettering.gap)).centers_for(radius_x, radius_y),
  }
}

fn Scout.oval_at(self, center: Point) -> Oval {
  Oval { center, radius_x: @radius_x, radius_y: @radius_y }
}

// Where rounding decides the matter, this tries every oval that the frame has room for, if there
// aren't too many.
fn Scout.might_have_tail(self, center: Point, edit ovals_left: Int) -> Bool {
  spare = @centers.around(center) else return false
  (across, down) = (spare.width() / 2, spare.height() / 2)
  if (across + 1) * (down + 1) > ovals_left { return true }
  ovals_left -= (across + 1) * (down + 1)
  for radius_y in @radius_y..=@radius_y + down {
    for radius_x in @radius_x..=@radius_x + across {
      oval = Oval { center, radius_x, radius_y }
      if @lookout.could_hold_word(oval) and @has_good_tail(oval) { return true }
    }
  }

  false
}

// Ovals and regions are convex, so one that's in the way at each corner is all over the cell.
fn Scout.is_blocked(self, cell: Rect) -> Bool {
  Rect { left, top, right, bottom } = cell
  corners = [Point(left, top), Point(right, bottom), Point(right, top), Point(left, bottom)]
  @panel.keep_clear.any(region => {
    corners.all(corner => not are_apart(:oval(@oval_at(corner)), region.shape(), @gap))
  }) or @target.is_hidden_from(corners)
}

fn Scout.has_good_tail(self, oval: Oval) -> Bool {
  tail = @target.aim_from(oval)?.tail else return false
  not is_misleading(tail.tip, @target.mouth, @panel)
    and extended([], Outline { speaker: @speaker, oval, tail, neck: none }, @panel, @gap)
      is not none
}

// A cell has the points on its edges, so its halves share none. A single point has no halves.
fn halves_of(cell: Rect) -> [Rect; 2]? {
  Point { x, y } = cell.middle()
  if cell.width() > cell.height() {
    return [Rect { ..cell, right: x }, Rect { ..cell, left: x + 1 }]
  }

  if cell.height() == 0 { return none }
  [Rect { ..cell, bottom: y }, Rect { ..cell, top: y + 1 }]
}

// Whether a balloon that starts with a word of this width would plainly be outside the frame, or on
// a region, if it had this center.
pub fn has_no_room(center: Point, word_width: Length, panel: Panel, lettering: Lettering) -> Bool {
  room = panel.frame.inset(lettering.gap) else return true
  (across, down) = (word_width / 2, lettering.line_height / 2)
  Point { x, y } = center
  if x - across < room.left
      or x + across > room.right
      or y - down < room.top
      or y + down > room.bottom {
    return true
  }

  [Point(x - across, y), Point(x + across, y), Point(x, y - down), Point(x, y + down), center].any(
    point => { panel.keep_clear.any(region => region.holds(point)) }
  )
}
