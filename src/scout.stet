// Looks all over a panel for somewhere that a balloon could be, with a good tail.
//
// It tries an oval that only just spans one word. That's inside any balloon that has the word and
// the same center, and its tail has the same tip, so where it has no place no such balloon does.
import ./connectors { Target }
import ./geometry { Length, Oval, Point, PositiveLength, Rect }
import ./outline { Outline }
import ./rules { extended, is_misleading }
import ./scene { Lettering, Panel }
import ./separation { are_apart }

// A panel's sides are under 2^21 long, so this many halvings bring it down to single points.
const most_halvings = 42

// The search stops short of single points if it would have to hold more cells than this.
const most_cells = 1 << 19

// A center that's wanted, and at which a balloon with a word of this width might have a good tail.
// It tries the middles of smaller and smaller cells, and drops those that are plainly blocked.
pub fn find_site(
  panel: Panel,
  speaker: Size,
  word_width: Length,
  lettering: Lettering,
  is_wanted: pure fn(Point) -> Bool,
) -> Point? {
  require speaker < panel.mouths.size

  scout = Scout {
    panel,
    speaker,
    target: Target(panel, speaker, lettering.line_height),
    gap: lettering.gap,
    radius_x: try PositiveLength.of(max(word_width / 2 + lettering.padding, 1)),
    radius_y: try PositiveLength.of(max(lettering.line_height / 2 + lettering.padding, 1)),
  }

  var cells: List<Rect> = [try scout.centers_in_frame()]
  for _ in 0..=most_halvings {
    if cells.size > most_cells { break }
    var smaller = List<Rect>()
    for cell in cells {
      if scout.is_blocked(cell) { continue }
      center = middle_of(cell)
      if scout.has_good_tail(center) and is_wanted(center) { return center }
      if halves_of(cell) is some(halves) { smaller.extend(halves) }
    }

    cells = smaller
  }

  none
}

type Scout {
  panel: read Panel,
  speaker: Size,
  target: Target,
  gap: Length,
  radius_x: PositiveLength,
  radius_y: PositiveLength,
}
  claim @speaker < @panel.mouths.size

fn Scout.oval_at(self, center: Point) -> Oval {
  Oval { center, radius_x: @radius_x, radius_y: @radius_y }
}

fn Scout.centers_in_frame(self) -> Rect? {
  room = try @panel.frame.inset(@gap)
  (left, right) = (room.left + @radius_x, room.right - @radius_x)
  (top, bottom) = (room.top + @radius_y, room.bottom - @radius_y)
  if left > right or top > bottom { none } else { Rect { left, top, right, bottom } }
}

// Ovals and regions are convex, so one that's in the way at each corner is all over the cell.
fn Scout.is_blocked(self, cell: Rect) -> Bool {
  Rect { left, top, right, bottom } = cell
  corners = [Point(left, top), Point(right, bottom), Point(right, top), Point(left, bottom)]
  @panel.keep_clear.any(region => {
    corners.all(corner => not are_apart(:oval(@oval_at(corner)), region.shape(), @gap))
  }) or @target.is_hidden_from(corners)
}

fn Scout.has_good_tail(self, center: Point) -> Bool {
  oval = @oval_at(center)
  tail = @target.aim_from(oval)?.tail else return false
  not is_misleading(tail.tip, @target.mouth, @panel)
    and extended([], Outline { speaker: @speaker, oval, tail, neck: none }, @panel, @gap)
      is not none
}

fn middle_of(cell: Rect) -> Point {
  Point(cell.left + cell.width() / 2, cell.top + cell.height() / 2)
}

// A cell has the points on its edges, so its halves share none. A single point has no halves.
fn halves_of(cell: Rect) -> [Rect; 2]? {
  Point { x, y } = middle_of(cell)
  if cell.width() > cell.height() {
    return [Rect { ..cell, right: x }, Rect { ..cell, left: x + 1 }]
  }

  if cell.height() == 0 { return none }
  [Rect { ..cell, bottom: y }, Rect { ..cell, top: y + 1 }]
}

// Whether a balloon that starts with a word of this width would plainly be outside the frame, or on
// a region, if it had this center.
pub fn has_no_room(center: Point, word_width: Length, panel: Panel, lettering: Lettering) -> Bool {
  room = panel.frame.inset(lettering.gap) else return true
  (across, down) = (word_width / 2, lettering.line_height / 2)
  Point { x, y } = center
  if x - across < room.left
      or x + across > room.right
      or y - down < room.top
      or y + down > room.bottom {
    return true
  }

  [Point(x - across, y), Point(x + across, y), Point(x, y - down), Point(x, y + down), center].any(
    point => { panel.keep_clear.any(region => region.holds(point)) }
  )
}
