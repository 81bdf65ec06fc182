import random
import ./geometry { max_coordinate }

// The strip is empty and its speaker is far below it, so none of its cells can be ruled out.
fn expect_to_find_square(seed: u64, length: Int, side: Int) {
  var rng = random.new(seed)
  frame = Rect { left: 0, top: 0, right: length, bottom: length / 20 }
  mouths: List<Point> = [Point(length / 2, max_coordinate)]
  panel = Panel { frame, mouths, keep_clear: [], direction: :left_to_right }
  lettering = Lettering { line_height: length / 200, space_width: 0, padding: 0, gap: 0 }
  left = rng.between(length / 10, length - length / 10)
  top = rng.between(length / 100, length / 40)
  square = Rect { left, top, right: left + side, bottom: top + side }
  expect find_site(panel, 0, length / 100, lettering, center => square.holds(center)) is not none
}

test "any point of a small frame is found" { expect_to_find_square(u64(each(0..3)), 900, 0) }

test "in a large frame, a spot is found if it has a 350th of the longer side to spare" {
  set_time_limit(120s)
  length = each(3500, 32_000, 999_999)
  expect_to_find_square(u64(each(0..5)), length, length / 350)
}
