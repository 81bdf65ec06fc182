import random
import /test/helpers/random_scenes { any_scene, just_enough }
import ./connectors { Target }
import ./outline { Outline }
import ./rules { extended, is_misleading }
import ./scene { Word }
import ./wrap { wrappings }

fn is_good(oval: Oval, panel: Panel, lettering: Lettering) -> Bool {
  tail = Target(panel, 0, lettering.line_height).aim_from(oval)?.tail else return false
  not is_misleading(tail.tip, panel.mouths[0], panel)
    and extended([], Outline { speaker: 0, oval, tail, neck: none }, panel, lettering.gap)
      is not none
}

// Slides the oval toward a point, and leaves it where it's only just good.
fn pushed(oval: Oval, to: Point, panel: Panel, lettering: Lettering) -> Oval {
  steps = 1 << 20
  short_of = just_enough(steps, left => is_good(slid(oval, to, left, steps), panel, lettering))
  slid(oval, to, short_of, steps)
}

fn slid(oval: Oval, to: Point, left: Int, steps: Int) -> Oval {
  Point { x, y } = oval.center
  Oval { ..oval, center: Point(to.x + (x - to.x) * left / steps, to.y + (y - to.y) * left / steps) }
}

fn any_point(edit rng: random.Rng, frame: Rect) -> Point {
  Point(rng.below(frame.right), rng.below(frame.bottom))
}

// Returns how many good balloons were tried.
fn try_good_balloons(seed: u64, unit: Int) -> Int {
  var rng = random.new(seed)
  scene = any_scene(edit rng, unit)
  (panel, lettering) = (scene.panel, scene.lettering)
  words =
    List.filled_by([1, 1, 3][rng.below(3)], _ => Word { text: "", width: rng.below(6 * unit) })
  exclusions = Exclusions(panel, 0, words.map(word => word.width).max() else 0, lettering)
  var count = 0
  for shape in wrappings(words, lettering, panel.frame, :extra_tall) {
    for _ in 0..10 {
      center = any_point(edit rng, panel.frame)
      start = Oval { center, radius_x: shape.radius_x, radius_y: shape.radius_y }
      if not is_good(start, panel, lettering) { continue }
      oval = pushed(start, any_point(edit rng, panel.frame), panel, lettering)
      expect exclusions.could_hold_word(oval)
      for size in [0, 1, unit / 8, unit, 8 * unit] {
        Point { x, y } = oval.center
        (across, down) = (rng.between(0, size), rng.between(0, size))
        (left, top) = (x - across * rng.below(2), y - down * rng.below(2))
        cell = Rect { left, top, right: left + across, bottom: top + down }
        expect cell.overlap(panel.frame) is some(inside) and not exclusions.rules_out(inside)
      }

      count += 1
    }
  }

  count
}

const units = [1, 2, 3, 9, 600, 20_000]

test "no cell is ruled out if a balloon there has room and a good tail, however barely" (
  seed: u64,
) {
  _ = try_good_balloons(seed, each(units))
}

test "no cell with a good balloon is ruled out in 500 fixed scenes of each unit" {
  set_time_limit(120s)
  unit = each(units)
  var count = 0
  for seed in 0..500 { count += try_good_balloons(u64(seed), unit) }
  expect count > 1000  // The rest test nothing.
}
