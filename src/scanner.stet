// Scans a whole panel for somewhere that a balloon could be, with a good tail. It halves the panel
// into smaller and smaller cells, and skips those that src/exclusions.stet rules out.
import ./connectors { Target }
import ./exclusions { Exclusions }
import ./geometry { Length, Oval, Point, PositiveLength, Rect }
import ./outline { Outline }
import ./rules { extended, is_misleading }
import ./scene { Lettering, Panel }

// Past this many cells of one size, or this many ovals, a chain gets the benefit of the doubt.
const most_cells_for_tail = 1 << 14
const most_ovals = 1 << 12

// If this is false, no balloon that has a word of this width has room and a good tail anywhere.
pub fn could_have_tail(
  panel: Panel,
  speaker: Size,
  word_width: Length,
  lettering: Lettering,
) -> Bool {
  require speaker < panel.mouths.size

  scanner = Scanner.of(panel, speaker, word_width, lettering) else return false
  var ovals_left: Size = most_ovals
  scanner.scan(most_cells_for_tail, :any_size, center => {
    scanner.might_have_tail(center, edit ovals_left)
  }) is not :nowhere
}

// README.md promises every whole point of a frame up to this area, and otherwise a spot with this
// fraction of its longer side to spare. Tighter ones are looked for while there are few cells.
const small_area = 500_000
const steps_per_side = 350
const most_cells_for_site = 1 << 10
const most_long_shots = 1 << 10

// A center that's wanted, and at which a balloon with a word of this width might have a good tail.
pub fn find_site(
  panel: Panel,
  speaker: Size,
  word_width: Length,
  lettering: Lettering,
  is_wanted: pure fn(Point) -> Bool,
) -> Point? {
  require speaker < panel.mouths.size

  scanner = try Scanner.of(panel, speaker, word_width, lettering)
  (width, height) = (panel.frame.width(), panel.frame.height())
  step = if width * height <= small_area { 0 } else { max(width, height) / steps_per_side }

  // Rounding can deny the least oval a tail where a real one has it. Such a center comes last.
  var fallback: Point? = none, tries = 0
  finding = scanner.scan(most_cells_for_site, :under(step), center => {
    if scanner.has_good_tail(scanner.least_oval_at(center)) { return is_wanted(center) }
    if fallback is none and tries < most_long_shots {
      tries += 1
      if is_wanted(center) { fallback = center }
    }

    false
  })

  if finding is :site(center) { center } else { fallback }
}

// The least oval is only as wide and as tall as the word and its padding, so it's smaller than any
// real balloon. It's a single shape that's quick to try at a point, and it bounds the centers and
// sizes that are worth trying. But a larger oval may have a tail where it has none, so it can't
// rule a place out. The exclusions do that, with cores that stand for every balloon at once.
type Scanner {
  panel: read Panel,
  speaker: Size,
  target: Target,
  exclusions: Exclusions,
  gap: Length,
  least_radius_x: PositiveLength,
  least_radius_y: PositiveLength,
  centers: Rect,  // Where the least oval is inside the frame.
}
  claim @speaker < @panel.mouths.size

// Returns none if the frame is too small for the word.
fn Scanner.of(panel: Panel, speaker: Size, word_width: Length, lettering: Lettering) -> Scanner? {
  require speaker < panel.mouths.size

  radius_x = try PositiveLength.of(max(word_width / 2 + lettering.padding, 1))
  radius_y = try PositiveLength.of(max(lettering.line_height / 2 + lettering.padding, 1))
  Scanner {
    panel,
    speaker,
    target: Target(panel, speaker, lettering.line_height),
    exclusions: Exclusions(panel, speaker, word_width, lettering),
    gap: lettering.gap,
    least_radius_x: radius_x,
    least_radius_y: radius_y,
    centers: try (try panel.frame.inset(lettering.gap)).centers_for(radius_x, radius_y),
  }
}

// A panel's sides are under 2^21 long, so this many halvings bring it down to single points.
const most_halvings = 42

type Finding = site(Point) | nowhere | unsure

// Which cells a scan may give up on. A cell is `under` a length if both its sides are.
type Expendable = any_size | under(Int)

fn Expendable.has(self, cell: Rect) -> Bool {
  match self {
    :any_size => true
    :under(length) => max(cell.width(), cell.height()) < length
  }
}

// Tries the middles of smaller and smaller cells, and drops those that are ruled out. When there
// are over `most_cells`, it gives up on the expendable ones, so its work doesn't grow with the
// unit.
fn Scanner.scan(
  self,
  most_cells: Size,
  expendable: Expendable,
  is_site: fn(Point) -> Bool,
) -> Finding {
  var cells: List<Rect> = [@centers], has_given_up = false
  for _ in 0..=most_halvings {
    var smaller = List<Rect>()
    for cell in cells {
      if @exclusions.rules_out(cell) { continue }
      center = cell.middle()
      is_open = cell == center.cell() or not @exclusions.rules_out(center.cell())
      if is_open and is_site(center) { return :site(center) }
      halves = halves_of(cell) else continue
      if cells.size > most_cells and expendable.has(cell) {
        has_given_up = true
      } else {
        smaller.extend(halves)
      }
    }

    cells = smaller
  }

  if has_given_up { :unsure } else { :nowhere }
}

fn Scanner.least_oval_at(self, center: Point) -> Oval {
  Oval { center, radius_x: @least_radius_x, radius_y: @least_radius_y }
}

// Where rounding decides the matter, this tries every oval that the frame has room for, if there
// aren't too many.
fn Scanner.might_have_tail(self, center: Point, edit ovals_left: Size) -> Bool {
  room = @panel.frame.inset(@gap)?.around(center) else return false
  (widest, tallest) = (room.width() / 2, room.height() / 2)
  count = max(widest - @least_radius_x + 1, 0) * max(tallest - @least_radius_y + 1, 0)
  if count > ovals_left { return true }
  ovals_left -= count
  for radius_y in @least_radius_y..=tallest {
    for radius_x in @least_radius_x..=widest {
      oval = Oval { center, radius_x, radius_y }
      if @exclusions.could_hold_word(oval) and @has_good_tail(oval) { return true }
    }
  }

  false
}

fn Scanner.has_good_tail(self, oval: Oval) -> Bool {
  tail = @target.aim_from(oval)?.tail else return false
  not is_misleading(tail.tip, @target.mouth, @panel)
    and extended([], Outline { speaker: @speaker, oval, tail, neck: none }, @panel, @gap)
      is not none
}

// A cell has the points on its edges, so its halves share none. A single point has no halves.
fn halves_of(cell: Rect) -> [Rect; 2]? {
  Point { x, y } = cell.middle()
  if cell.width() > cell.height() {
    return [Rect { ..cell, right: x }, Rect { ..cell, left: x + 1 }]
  }

  if cell.height() == 0 { return none }
  [Rect { ..cell, bottom: y }, Rect { ..cell, top: y + 1 }]
}
