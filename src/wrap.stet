// Wraps a speech into ovals of several shapes, with long lines in the middle and short ones at the
// top and bottom.
import ./geometry { Length, Oval, Point, PositiveLength, Rect, max_coordinate }
import ./proofs/algebra { leg_is_shorter, square_grows }
import ./scene { Lettering, Word }

part proofs/wrap

// A line of text. Its box is one line high, and as wide as its words and the spaces between them.
pub data Line { words: List<Word>, box: Rect }

pub fn Line.text(self, separator: Str = " ") -> Text {
  @words.map(word => word.text).join(separator)
}

// Whether the lines show each of the words once, in order, inside the oval.
pub spec fn show_in_full(lines: [Line], words: [Word], oval: Oval, lettering: Lettering) -> Bool {
  lines.flat_map(line => line.words) == words
    and (every line in lines { is_measured(line, lettering) and is_inside(line.box, oval) })
    and every i in 1..lines.size { lines[i].box.top == lines[i - 1].box.bottom }
}

spec fn is_measured(line: Line, lettering: Lettering) -> Bool {
  line.words.size > 0
    and line.box.right - line.box.left == width_of(line.words, lettering.space_width)
    and line.box.bottom - line.box.top == lettering.line_height
}

spec fn width_of(words: [Word], space_width: Int) -> Int {
  words.sum(word => word.width) + (words.size - 1) * space_width
}

// An oval that holds a box's corners holds all of it.
spec fn is_inside(box: Rect, oval: Oval) -> Bool {
  Oval { center, radius_x, radius_y } = oval
  reaches(box.left - center.x, box.top - center.y, radius_x, radius_y)
    and reaches(box.right - center.x, box.top - center.y, radius_x, radius_y)
    and reaches(box.left - center.x, box.bottom - center.y, radius_x, radius_y)
    and reaches(box.right - center.x, box.bottom - center.y, radius_x, radius_y)
}

// Whether an oval with these radii holds the point that's (x, y) from its center.
spec fn reaches(x: Int, y: Int, radius_x: Int, radius_y: Int) -> Bool {
  opaque

  (across, down, limit) = (x * radius_y, y * radius_x, radius_x * radius_y)
  across * across + down * down <= limit * limit
}

// The largest panel's width and height. No text that fits has more lines than that, nor a line that
// takes more than that and a space.
const max_extent = 2 * max_coordinate
const max_text_length = max_extent * (max_extent + max_coordinate)

type LineCount = Int where 0 <= it <= max_extent
type TextLength = Int where 0 <= it <= max_text_length

// One way to break a speech into lines, and the size of the oval that holds them.
pub type Wrapping {
  pub readonly radius_x: PositiveLength,
  pub readonly radius_y: PositiveLength,
  // How much of the picture the oval seems to take, on a log scale. The less, the better it looks.
  pub readonly bulk: F64,
  rows: List<Row>,
} where rows.size <= max_extent

// The line that has `words[start..end]`.
data Row { start: Size, end: Size, width: TextLength }

// Whether this is a way to wrap these words.
pub spec fn Wrapping.wraps(self, words: [Word], lettering: Lettering) -> Bool {
  opaque

  divide(@rows, words.size) and every index, row in @rows {
    row.width == width_of(words[row.start..row.end], lettering.space_width)
      and row_fits(row.width, index, @rows.size, lettering.line_height, @radius_x, @radius_y)
  }
}

pub spec fn Wrapping.is_size_of(self, oval: Oval) -> Bool {
  oval.radius_x == @radius_x and oval.radius_y == @radius_y
}

// The lines of the speech that was wrapped, for a balloon of this wrapping's size.
pub fn Wrapping.lines(self, words: [Word], oval: Oval, lettering: Lettering) -> List<Line> {
  proved require @wraps(words, lettering), @is_size_of(oval)
  proved require max(-oval.left(), oval.right()) <= max_coordinate
  proved require max(-oval.top(), oval.bottom()) <= max_coordinate
  claim show_in_full(result, words, oval, lettering)

  (center, line_height) = (oval.center, lettering.line_height)
  lines = List.filled_by(@rows.size, index => {
    row = @rows[index]
    proof box_fits(row.width, index, @rows.size, line_height, oval)
    left = center.x - row.width / 2
    top = center.y + line_top(index, @rows.size, line_height)
    Line {
      words: words[row.start..row.end],
      box: Rect { left, top, right: left + row.width, bottom: top + line_height },
    }
  })

  proof lines_rejoin(lines, @rows, words, lines.size)
  lines
}

// Which ovals to offer for each number of lines. A pinned balloon can't move up to be read before
// its neighbor, so it may be extra tall instead.
pub type Heights = best_looking | every_height | extra_tall

// The shapes that are no larger than `room`, with the best-looking first.
pub fn wrappings(
  words: [Word],
  lettering: Lettering,
  room: Rect,
  heights: Heights = :best_looking,
) -> List<Wrapping> {
  claim every wrapping in result { wrapping.wraps(words, lettering) }

  ruler = Ruler.of(words, lettering.space_width) else return []
  most_lines = min(words.size, room.height() / lettering.line_height)
  var found = List<Wrapping>(), line_count = 0
  while line_count < most_lines {
    // One more line hardly changes the shape of a long speech, but a narrow room may need the most.
    line_count = min(line_count + 1 + line_count / 12, most_lines)
    var fitting = wrappings_in(ruler, line_count, lettering, room, heights)
    if heights == :best_looking { fitting.truncate(1) }
    for wrapping in fitting {
      proof ruler_is_right(wrapping, ruler, words, lettering)
      found.push(wrapping)
    }
  }

  found.sort_by(wrapping => wrapping.bulk)
  found
}

// The shapes that are inside `room` when they're centered on the pin, with the best-looking first.
pub fn wrappings_at(pin: Point, words: [Word], lettering: Lettering, room: Rect) -> List<Wrapping> {
  claim every wrapping in result { wrapping.wraps(words, lettering) }

  wrappings(words, lettering, room.around(pin) else return [], :extra_tall)
}

// The width over the height of the best-looking balloon.
const ideal_aspect = 1.6

// Flat and tall ovals seem larger than their area.
fn bulk_of(radius_x: PositiveLength, radius_y: PositiveLength) -> F64 {
  distortion = (F64(radius_x) / F64(radius_y) / ideal_aspect).ln()
  F64(radius_x * radius_y).ln() + distortion * distortion
}

// An oval's height, as a percentage of its text's. A taller oval can be narrower.
const height_percents: [u16; 5] = [110, 120, 130, 145, 170]
const extra_tall_percents: [u16; 3] = [210, 260, 330]

// The shapes with this many lines, with the best-looking first.
fn wrappings_in(
  ruler: Ruler,
  line_count: LineCount,
  lettering: Lettering,
  room: Rect,
  heights: Heights,
) -> List<Wrapping> {
  require 1 <= line_count <= ruler.word_count()
  claim every wrapping in result { wrapping.follows(ruler, lettering.line_height) }

  var fitting = height_percents.filter_map(percent => {
    wrapping_of_height(percent, ruler, line_count, lettering, room)
  })

  if fitting.is_empty() and flattest_wrapping(ruler, line_count, lettering, room) is some(tall) {
    fitting.push(tall)
  }

  if heights == :extra_tall {
    for percent in extra_tall_percents {
      fitting.push(wrapping_of_height(percent, ruler, line_count, lettering, room) else continue)
    }
  }

  fitting.sort_by(wrapping => wrapping.bulk)
  fitting
}

fn wrapping_of_height(
  percent: u16,
  ruler: Ruler,
  line_count: LineCount,
  lettering: Lettering,
  room: Rect,
) -> Wrapping? {
  require 1 <= line_count <= ruler.word_count()
  claim if result is some(wrapping) { wrapping.follows(ruler, lettering.line_height) }

  text_radius = (line_count * lettering.line_height).ceil_div(2)
  radius_y = min((text_radius * percent).ceil_div(100), room.height() / 2 - lettering.padding)
  if radius_y <= text_radius { return none }
  narrowest_wrapping(ruler, line_count, radius_y, lettering, room)
}

// For lines that are nearly as wide as the room, an oval that's as tall as it takes to hold them.
fn flattest_wrapping(
  ruler: Ruler,
  line_count: LineCount,
  lettering: Lettering,
  room: Rect,
) -> Wrapping? {
  require 1 <= line_count <= ruler.word_count()
  claim if result is some(wrapping) { wrapping.follows(ruler, lettering.line_height) }

  var too_flat = (line_count * lettering.line_height).ceil_div(2)
  var tall_enough = room.height() / 2 - lettering.padding
  if tall_enough <= too_flat { return none }
  var flattest = try narrowest_wrapping(ruler, line_count, tall_enough, lettering, room)
  while tall_enough - too_flat > 1 {
    radius_y = (too_flat + tall_enough) / 2
    if narrowest_wrapping(ruler, line_count, radius_y, lettering, room) is some(wrapping) {
      flattest = wrapping
      tall_enough = radius_y
    } else {
      too_flat = radius_y
    }
  }

  flattest
}

// `radius_y` doesn't include the padding.
fn narrowest_wrapping(
  ruler: Ruler,
  line_count: LineCount,
  radius_y: PositiveLength,
  lettering: Lettering,
  room: Rect,
) -> Wrapping? {
  require 1 <= line_count <= ruler.word_count()
  require radius_y + lettering.padding <= room.height() / 2
  proved require line_count * lettering.line_height <= 2 * (radius_y - 1)
  claim if result is some(wrapping) { wrapping.follows(ruler, lettering.line_height) }

  Lettering { line_height, padding, .. } = lettering
  chords = half_chords(radius_y, line_count, line_height)
  rows = break_lines(ruler, chords)
  var radius_x = 1
  for index, row in rows {
    invariant radius_x >= 1
    invariant every i in 0..index {
      (rows[i].width.ceil_div(2) * radius_y).ceil_div(chords[i]) <= radius_x
    }

    radius_x = max(radius_x, (row.width.ceil_div(2) * radius_y).ceil_div(chords[index]))
  }

  if radius_x > room.width() / 2 - padding { return none }
  prove every i in 0..rows.size {
    row_fits(rows[i].width, i, line_count, line_height, radius_x + padding, radius_y + padding)
  } by {
    stretched_chord_fits(
      rows[i].width,
      i,
      line_count,
      line_height,
      chords[i],
      radius_x,
      radius_y,
      padding,
    )
  }

  bulk = bulk_of(radius_x + padding, radius_y + padding)
  Wrapping { radius_x: radius_x + padding, radius_y: radius_y + padding, bulk, rows }
}

// Where a line starts, measured from the balloon's center.
fn line_top(index: LineCount, line_count: LineCount, line_height: PositiveLength) -> Int {
  index * line_height - line_count * line_height / 2
}

// Half the width that a circle of this radius has for each line. An oval stretches them all alike.
fn half_chords(
  radius: PositiveLength,
  line_count: LineCount,
  line_height: PositiveLength,
) -> List<PositiveLength> {
  proved require line_count * line_height <= 2 * (radius - 1)
  claim result.size == line_count
  claim every index, chord in result {
    is_half_chord(chord, radius, far_edge(index, line_count, line_height))
  }

  List.filled_by(line_count, index => {
    top = line_top(index, line_count, line_height)
    outer_edge = max(top.abs(), (top + line_height).abs())
    (radius * radius - outer_edge * outer_edge).isqrt()
  })
}

// Measures any run of words at once. `offsets` has where each word would start in one long line,
// and then where another would.
type Ruler { offsets: List<TextLength>, space_width: Length }
  claim every end in 0..@offsets.size {
    every start in 0..end { @offsets[start] + @space_width <= @offsets[end] }
  }

// Returns none if the words are too long for any panel.
fn Ruler.of(words: [Word], space_width: Length) -> Ruler? {
  claim if result is some(ruler) { ruler.measures(words, space_width) }

  var offsets: List<TextLength> = [0]
  for index, word in words {
    offsets.push(try TextLength.of(offsets[index] + word.width + space_width))
  }

  Ruler { offsets, space_width }
}

fn Ruler.word_count(self) -> Int { @offsets.size - 1 }

fn Ruler.row(self, start: Size, end: Size) -> Row {
  require start < end <= @word_count()

  Row { start, end, width: @offsets[end] - @offsets[start] - @space_width }
}

// How many words a break may be from where it would give each line exactly its share of the text.
const break_leeway = 4

// The best way to end a line before the word `end`. `previous` is among the line above's breaks.
data Break { end: Size, strain: F64, previous: Size }

// Gives each line at least one word, and widths that follow the chords as closely as they can.
fn break_lines(ruler: Ruler, chords: [PositiveLength]) -> List<Row> {
  require 1 <= chords.size <= min(ruler.word_count(), max_extent)
  claim result.size == chords.size and ruler.is_divided_by(result)

  var breaks: List<List<Break>> = [[Break { end: 0, strain: 0.0, previous: 0 }]]
  ends = likely_ends(ruler, chords)
  for line, (first, last) in ends {
    invariant breaks.size == line + 1 and are_linked(breaks, ruler.word_count())
    invariant line == 0 or breaks[line][0].end == ends[line - 1].0

    breaks.push(
      List.filled_by(
        last - first + 1,
        step => best_break(ruler, breaks[line], first + step, chords[line]),
      )
    )
  }

  trace_back(ruler, breaks)
}

// The rows that lead to the last line's break.
fn trace_back(ruler: Ruler, breaks: [List<Break>]) -> List<Row> {
  proved require breaks.size >= 2, are_linked(breaks, ruler.word_count())
  proved require breaks[breaks.size - 1][0].end == ruler.word_count()
  claim result.size == breaks.size - 1 and ruler.is_divided_by(result)

  line_count = breaks.size - 1
  var rows = List<Row>(), chosen = breaks[line_count][0]
  for line in reverse 0..line_count {
    invariant rows.size == line_count - line
      and any choice in breaks[line] { identical(choice, chosen) }
    invariant if rows.is_empty() {
      chosen.end == ruler.word_count()
    } else {
      rows[0].end == ruler.word_count() and rows[rows.size - 1].start == chosen.end
    }

    invariant every row in rows { ruler.has_row(row) }
    invariant every i in 1..rows.size { rows[i].end == rows[i - 1].start }

    above = breaks[line][chosen.previous]
    rows.push(ruler.row(above.end, chosen.end))
    chosen = above
  }

  rows.reversed()
}

// The first and last ends to try for each line. Trying them all would take cubic time.
fn likely_ends(ruler: Ruler, chords: [PositiveLength]) -> List<(Int, Int)> {
  require 1 <= chords.size <= min(ruler.word_count(), max_extent)
  claim result.size == chords.size and are_rising(result, ruler.word_count())
  claim result[result.size - 1].0 == ruler.word_count()

  word_count = ruler.word_count()
  stretch = F64(ruler.offsets[word_count]) / F64(chords.sum())
  var ends = List<(Int, Int)>(), filled = 0, even_end = 0
  for line, chord in chords[..chords.size - 1] {
    invariant ends.size == line and are_rising(ends, word_count)
    invariant line <= even_end <= word_count - (chords.size - line)
    invariant line == 0 or ends[line - 1].0 == max(even_end - break_leeway, line)

    filled += chord
    latest = word_count - (chords.size - line - 1)
    share = ruler.offsets.partition_point(offset => F64(offset) < F64(filled) * stretch)
    even_end = share.clamp(even_end + 1, latest)
    ends.push((max(even_end - break_leeway, line + 1), min(even_end + break_leeway, latest)))
  }

  ends + [(word_count, word_count)]
}

fn best_break(ruler: Ruler, breaks_above: [Break], end: Size, chord: Int) -> Break {
  proved require breaks_above.size > 0, breaks_above[0].end < end <= ruler.word_count()
  claim result.end == end and result.follows(breaks_above)

  var best = Break { end, strain: F64.infinity(), previous: 0 }
  for previous, above in breaks_above {
    if above.end >= end { break }

    // The fullest line sets the oval's width, so a high power makes it count for most.
    fullness = F64(ruler.row(above.end, end).width) / F64(chord)
    strain = above.strain + F64(chord) * fullness.powi(4)
    if strain < best.strain { best = Break { end, strain, previous } }
  }

  best
}
