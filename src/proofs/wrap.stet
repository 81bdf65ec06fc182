// Why a wrapping's lines have every word, and lie inside its oval.
part of wrap

// The rows take up the words from first to last, with at least one each.
spec fn divide(rows: [Row], word_count: Int) -> Bool {
  rows.size > 0
    and rows[0].start == 0
    and rows[rows.size - 1].end == word_count
    and (every row in rows { row.start < row.end <= word_count })
    and every i in 1..rows.size { rows[i].start == rows[i - 1].end }
}

proof fn lines_rejoin(lines: [Line], rows: [Row], words: [Word], count: Int) {
  require divide(rows, words.size), 1 <= count <= lines.size, lines.size == rows.size
  require every i, line in lines { line.words == words[rows[i].start..rows[i].end] }
  claim lines[..count].flat_map(line => line.words) == words[..rows[count - 1].end]

  if count > 1 { lines_rejoin(lines, rows, words, count - 1) }
}

// Each line can end later than the line above first can.
spec fn are_rising(ends: [(Int, Int)], word_count: Int) -> Bool {
  (every range in ends { 1 <= range.0 <= range.1 <= word_count })
    and every i in 1..ends.size { ends[i - 1].0 < ends[i].0 }
}

// Following `previous` from any break leads back to the first word.
spec fn are_linked(breaks: [List<Break>], word_count: Int) -> Bool {
  every line, choices in breaks {
    choices.size > 0 and every choice in choices {
      choice.end <= word_count
        and if line == 0 { choice.end == 0 } else { choice.follows(breaks[line - 1]) }
    }
  }
}

spec fn Break.follows(self, above: [Break]) -> Bool {
  @previous < above.size and above[@previous].end < @end
}

spec fn Ruler.measures(self, words: [Word], space_width: Int) -> Bool {
  @space_width == space_width and @offsets.size == words.size + 1 and every i in 0..words.size {
    @offsets[i + 1] == @offsets[i] + words[i].width + space_width
  }
}

spec fn Ruler.has_row(self, row: Row) -> Bool {
  row.start < row.end < @offsets.size
    and row.width == @offsets[row.end] - @offsets[row.start] - @space_width
}

spec fn Ruler.is_divided_by(self, rows: [Row]) -> Bool {
  divide(rows, @offsets.size - 1) and every row in rows { @has_row(row) }
}

// The same as `wraps`, for the code that has a ruler and not the words.
spec fn Wrapping.follows(self, ruler: Ruler, line_height: Int) -> Bool {
  opaque

  ruler.is_divided_by(@rows) and every index, row in @rows {
    row_fits(row.width, index, @rows.size, line_height, @radius_x, @radius_y)
  }
}

proof fn ruler_is_right(wrapping: Wrapping, ruler: Ruler, words: [Word], lettering: Lettering) {
  require ruler.measures(words, lettering.space_width),
    wrapping.follows(ruler, lettering.line_height)
  claim wrapping.wraps(words, lettering)

  prove every row in wrapping.rows {
    row.width == width_of(words[row.start..row.end], lettering.space_width)
  } by {
    offsets_add_up(ruler, words, row.start, row.end)
  }
}

proof fn offsets_add_up(ruler: Ruler, words: [Word], start: Int, end: Int) {
  require ruler.measures(words, ruler.space_width), 0 <= start <= end <= words.size
  claim ruler.offsets[end] - ruler.offsets[start] - ruler.space_width
    == width_of(words[start..end], ruler.space_width)

  if end > start { offsets_add_up(ruler, words, start, end - 1) }
}

// How far from the balloon's center a line's top or bottom is, whichever is farther.
spec fn far_edge(index: Int, line_count: Int, line_height: Int) -> Int {
  top = index * line_height - line_count * line_height / 2
  max(-top, top + line_height)
}

spec fn row_fits(
  width: Int,
  index: Int,
  line_count: Int,
  line_height: Int,
  radius_x: Int,
  radius_y: Int,
) -> Bool {
  opaque

  reaches((width + 1) / 2, far_edge(index, line_count, line_height), radius_x, radius_y)
}

spec fn is_half_chord(chord: Int, radius: Int, edge: Int) -> Bool {
  1 <= chord <= radius and edge >= 0 and chord * chord + edge * edge <= radius * radius
}

proof fn stretched_chord_fits(
  width: Int,
  index: Int,
  line_count: Int,
  line_height: Int,
  chord: Int,
  radius_x: Int,
  radius_y: Int,
  padding: Int,
) {
  require width >= 0, radius_x > 0, padding >= 0
  require is_half_chord(chord, radius_y, far_edge(index, line_count, line_height))
  require (width.ceil_div(2) * radius_y).ceil_div(chord) <= radius_x
  claim row_fits(width, index, line_count, line_height, radius_x + padding, radius_y + padding)

  (x, y) = ((width + 1) / 2, far_edge(index, line_count, line_height))
  square_grows(x * radius_y, chord * radius_x)

  // The corner is inside even without the padding.
  prove reaches(x, y, radius_x, radius_y)

  // That widens the oval one way, and then the other.
  wider_reaches(x, y, radius_x, radius_y, radius_x + padding)
  wider_reaches(y, x, radius_y, radius_x + padding, radius_y + padding)
}

proof fn wider_reaches(x: Int, y: Int, radius_x: Int, radius_y: Int, wider: Int) {
  require reaches(x, y, radius_x, radius_y), 0 < radius_x <= wider
  claim reaches(x, y, wider, radius_y)

  spare = radius_y * radius_y - y * y
  prove (x * radius_y) * (x * radius_y) <= radius_x * radius_x * spare
}

proof fn box_fits(width: Int, index: Int, line_count: Int, line_height: Int, oval: Oval) {
  require width >= 0, line_height > 0
  require row_fits(width, index, line_count, line_height, oval.radius_x, oval.radius_y)

  spec left = -(width / 2)
  spec top = index * line_height - line_count * line_height / 2
  claim reaches(left, top, oval.radius_x, oval.radius_y)
  claim reaches(left + width, top, oval.radius_x, oval.radius_y)
  claim reaches(left, top + line_height, oval.radius_x, oval.radius_y)
  claim reaches(left + width, top + line_height, oval.radius_x, oval.radius_y)
  claim -oval.radius_x <= left and left + width <= oval.radius_x
  claim -oval.radius_y <= top and top + line_height <= oval.radius_y

  (x, y) = ((width + 1) / 2, far_edge(index, line_count, line_height))
  nearer_is_reached(left, top, x, y, oval)
  nearer_is_reached(left + width, top, x, y, oval)
  nearer_is_reached(left, top + line_height, x, y, oval)
  nearer_is_reached(left + width, top + line_height, x, y, oval)
}

proof fn nearer_is_reached(x: Int, y: Int, far_x: Int, far_y: Int, oval: Oval) {
  require reaches(far_x, far_y, oval.radius_x, oval.radius_y),
    -far_x <= x <= far_x,
    -far_y <= y <= far_y
  claim reaches(x, y, oval.radius_x, oval.radius_y)
  claim -oval.radius_x <= x <= oval.radius_x and -oval.radius_y <= y <= oval.radius_y

  square_grows(x * oval.radius_y, far_x * oval.radius_y)
  square_grows(y * oval.radius_x, far_y * oval.radius_x)
  leg_is_shorter(x * oval.radius_y, y * oval.radius_x, oval.radius_x * oval.radius_y)
  leg_is_shorter(y * oval.radius_x, x * oval.radius_y, oval.radius_x * oval.radius_y)
}

pub proof fn spans_first_word(shape: Wrapping, words: [Word], lettering: Lettering) {
  require shape.wraps(words, lettering)
  claim words.size > 0 and words[0].width / 2 <= shape.radius_x
  claim lettering.line_height / 2 <= shape.radius_y

  row = shape.rows[0]
  prove words[row.start..row.end] == [words[0]] + words[1..row.end]
  (x, y) = ((row.width + 1) / 2, far_edge(0, shape.rows.size, lettering.line_height))
  prove reaches(x, y, shape.radius_x, shape.radius_y)
  leg_is_shorter(x * shape.radius_y, y * shape.radius_x, shape.radius_x * shape.radius_y)
  leg_is_shorter(y * shape.radius_x, x * shape.radius_y, shape.radius_x * shape.radius_y)
}
