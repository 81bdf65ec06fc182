// Random scenes that are built around a known layout, so that every speech has to be placed.
import balloons { Direction, Panel, Point, Rect, Speech, Word, lay_out }
import random
import ./helpers/inspector { inspect }
import ./helpers/samples { large_lettering }

// An oval that's 1.5 times a word's size holds it. A cell has room for that, the padding and a gap.
const widest_word = 60
const cell_width = 106
const cell_height = 46
const tail_room = 30

test "a dialogue gets all its balloons in a panel with no row to spare" (
  seed: u64,
  direction: Direction,
) {
  set_time_limit(120s)
  expect_all_placed(seed, direction)
}

test "packing toward the corner doesn't shut a later speaker in" {
  expect_all_placed(each(8, 1205, 1707), :right_to_left)
  expect_all_placed(678, :left_to_right)
}

// Each speaker stands under a column of their own. A balloon can share a row with the one before
// if its column is farther along, and there are only as many rows as that takes. So a balloon that
// sits by its speaker, and not in its row, leaves no room for the rest.
fn expect_all_placed(seed: u64, direction: Direction) {
  var rng = random.new(seed)
  var columns = List.filled_by(rng.between(2, 6), i => i)
  rng.shuffle(edit columns)
  var row_count = 1
  for i in 1..columns.size {
    if (columns[i] < columns[i - 1]) == (direction == :left_to_right) { row_count += 1 }
  }

  skyline = large_lettering.gap + row_count * cell_height + tail_room
  right = columns.size * cell_width + 2 * large_lettering.gap
  frame = Rect { left: 0, top: 0, right, bottom: skyline + 100 }
  mouths = columns.map(column => {
    Point(large_lettering.gap + column * cell_width + cell_width / 2, skyline + rng.below(100))
  })

  panel = Panel { frame, mouths, keep_clear: [:rect(Rect { ..frame, top: skyline })], direction }
  speeches = List.filled_by(columns.size, speaker => {
    Speech { speaker, words: [Word { text: "{speaker}", width: rng.between(20, widest_word) }] }
  })

  layout = lay_out(panel, speeches, large_lettering)
  inspect(layout, panel, speeches, large_lettering)
  expect layout.deferred.is_empty()
}

test "a speech gets a balloon in a panel that's only as wide as it needs" (seed: u64) {
  var rng = random.new(seed)
  widest = rng.between(20, 600)
  words = List.filled_by(rng.between(1, 40), i => {
    Word { text: "{i}", width: rng.between(widest / rng.between(1, 4), widest) }
  })

  // An oval through the corners of the text is narrower, the taller it is.
  measure = rng.between(widest, 2 * widest)
  tallness = 1.75 + 3.0 * rng.float()
  width = F64(measure) / (1.0 - 1.0 / (tallness * tallness)).sqrt()
  height = F64(lines_needed(words, measure) * large_lettering.line_height) * tallness

  margins = 2 * (large_lettering.padding + large_lettering.gap) + rounding_room
  right = width.to_int_clamped() + margins
  bottom = (height * spare_height).to_int_clamped() + margins + tail_room
  panel = Panel {
    frame: Rect { left: 0, top: 0, right, bottom },
    mouths: [Point(right / 2, bottom)],
    keep_clear: [],
    direction: :left_to_right,
  }

  speeches = [Speech { speaker: 0, words }]
  layout = lay_out(panel, speeches, large_lettering)
  inspect(layout, panel, speeches, large_lettering)
  expect layout.deferred.is_empty()
}

const rounding_room = 4

// A long speech's line counts are tried in steps of up to a sixth.
const spare_height = 1.17

// How many lines a plain paragraph of this width has.
fn lines_needed(words: [Word], measure: Int) -> Int {
  var count = 1, used = 0
  for word in words {
    if used + word.width > measure {
      count += 1
      used = 0
    }

    used += word.width + large_lettering.space_width
  }

  count
}
