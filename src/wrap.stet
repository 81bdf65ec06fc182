// Wraps a speech into ovals of several shapes, with long lines in the middle and short ones at the
// top and bottom.
import ./geometry { Point, PositiveLength, Rect }
import ./scene { Lettering, Word }

// A line of text. Its box is one line high, and as wide as its words and the spaces between them.
pub data Line { words: List<Word>, box: Rect }

pub fn Line.text(self, separator: Str = " ") -> Text {
  @words.map(word => word.text).join(separator)
}

// One way to break a speech into lines, and the size of the oval that holds them.
pub type Wrapping {
  pub readonly radius_x: PositiveLength,
  pub readonly radius_y: PositiveLength,
  rows: List<Row>,
}

// The line that has `words[start..end]`.
data Row { start: Size, end: Size, width: Int }

// The lines of the speech that was wrapped, for a balloon with this center.
pub fn Wrapping.lines(
  self,
  words: [Word],
  center: Point,
  line_height: PositiveLength,
) -> List<Line> {
  List.filled_by(@rows.size, index => {
    row = @rows[index]
    left = center.x - row.width / 2
    top = center.y + line_top(index, @rows.size, line_height)
    Line {
      words: words[row.start..row.end],
      box: Rect { left, top, right: left + row.width, bottom: top + line_height },
    }
  })
}

// The shapes that are no larger than `room`, with the best-looking first.
pub fn wrappings(words: [Word], lettering: Lettering, room: Rect) -> List<Wrapping> {
  ruler = Ruler(words, lettering.space_width)
  var found = List<Wrapping>(), line_count = 1
  while line_count <= min(words.size, room.height() / lettering.line_height) {
    if smallest_wrapping(ruler, line_count, lettering, room) is some(wrapping) {
      found.push(wrapping)
    }

    // One more line hardly changes the shape of a long speech.
    line_count += 1 + line_count / 12
  }

  found.sort_by(wrapping => wrapping.bulk())
  found
}

// The width over the height of the best-looking balloon.
const ideal_aspect = 1.6

// How much of the picture the oval seems to take, on a log scale. Flat and tall ones seem larger.
pub fn Wrapping.bulk(self) -> F64 {
  distortion = (F64(@radius_x) / F64(@radius_y) / ideal_aspect).ln()
  F64(@radius_x * @radius_y).ln() + distortion * distortion
}

// An oval's height, as a percentage of its text's. A taller oval can be narrower.
const height_percents = [110, 120, 130, 145, 170]

fn smallest_wrapping(
  ruler: Ruler,
  line_count: Size,
  lettering: Lettering,
  room: Rect,
) -> Wrapping? {
  Lettering { line_height, padding, .. } = lettering
  text_radius = (line_count * line_height).ceil_div(2)
  fitting = height_percents.filter_map(percent => {
    radius_y = min((text_radius * percent).ceil_div(100), room.height() / 2 - padding)
    if radius_y <= text_radius { return none }

    chords = half_chords(radius_y, line_count, line_height)
    rows = break_lines(ruler, chords)
    var radius_x = 1
    for index, row in rows {
      radius_x = max(radius_x, (row.width.ceil_div(2) * radius_y).ceil_div(chords[index]))
    }

    if radius_x + padding > room.width() / 2 { return none }
    some(Wrapping { radius_x: radius_x + padding, radius_y: radius_y + padding, rows })
  })

  fitting.min_by(wrapping => wrapping.bulk())
}

// Where a line starts, measured from the balloon's center.
fn line_top(index: Int, line_count: Int, line_height: Int) -> Int {
  index * line_height - line_count * line_height / 2
}

// Half the width that a circle of this radius has for each line. An oval stretches them all alike.
fn half_chords(radius: Int, line_count: Size, line_height: Int) -> List<Int> {
  List.filled_by(line_count, index => {
    top = line_top(index, line_count, line_height)
    outer_edge = max(top.abs(), (top + line_height).abs())
    (radius * radius - outer_edge * outer_edge).isqrt()
  })
}

// Measures any run of words at once. `offsets` has where each word would start in one long line,
// and then where another would.
type Ruler { offsets: List<Int>, space_width: Int }

fn Ruler.new(words: [Word], space_width: Int) -> Ruler {
  var offsets: List<Int> = [0]
  for index, word in words { offsets.push(offsets[index] + word.width + space_width) }
  Ruler { offsets, space_width }
}

fn Ruler.word_count(self) -> Int { @offsets.size - 1 }

fn Ruler.row(self, start: Size, end: Size) -> Row {
  Row { start, end, width: @offsets[end] - @offsets[start] - @space_width }
}

// How many words a break may be from where it would give each line exactly its share of the text.
const break_leeway = 4

// The best way to end a line before the word `end`. `previous` is among the line above's breaks.
data Break { end: Size, strain: F64, previous: Size }

// Gives each line at least one word, and widths that follow the chords as closely as they can.
fn break_lines(ruler: Ruler, chords: [Int]) -> List<Row> {
  require 1 <= chords.size <= ruler.word_count()

  var breaks: List<List<Break>> = [[Break { end: 0, strain: 0.0, previous: 0 }]]
  for line, (first, last) in likely_ends(ruler, chords) {
    breaks.push(
      List.filled_by(
        last - first + 1,
        step => best_break(ruler, breaks[line], first + step, chords[line]),
      )
    )
  }

  var rows = List<Row>(), chosen = breaks[chords.size][0]
  for line in reverse 0..chords.size {
    above = breaks[line][chosen.previous]
    rows.push(ruler.row(above.end, chosen.end))
    chosen = above
  }

  rows.reversed()
}

// The first and last ends to try for each line. Trying them all would take cubic time.
fn likely_ends(ruler: Ruler, chords: [Int]) -> List<(Int, Int)> {
  word_count = ruler.word_count()
  stretch = F64(ruler.offsets[word_count]) / F64(chords.sum())
  var ends = List<(Int, Int)>(), filled = 0, even_end = 0
  for line, chord in chords[..chords.size - 1] {
    filled += chord
    latest = word_count - (chords.size - line - 1)
    share = ruler.offsets.partition_point(offset => F64(offset) < F64(filled) * stretch)
    even_end = share.clamp(even_end + 1, latest)
    ends.push((max(even_end - break_leeway, line + 1), min(even_end + break_leeway, latest)))
  }

  ends + [(word_count, word_count)]
}

fn best_break(ruler: Ruler, breaks_above: [Break], end: Size, chord: Int) -> Break {
  var best = Break { end, strain: F64.infinity(), previous: 0 }
  for previous, above in breaks_above {
    if above.end >= end { break }

    // The fullest line sets the oval's width, so a high power makes it count for most.
    fullness = F64(ruler.row(above.end, end).width) / F64(chord)
    strain = above.strain + F64(chord) * fullness.powi(4)
    if strain < best.strain { best = Break { end, strain, previous } }
  }

  best
}
