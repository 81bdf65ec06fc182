import /test/helpers/samples { large_panel, oval_at }
import ./outline { joins }

const alone = large_panel([Point(400, 500)])

fn aim(panel: Panel, oval: Oval = oval_at(400, 100)) -> Aim? { Target(panel, 0, 20).aim_from(oval) }

test "a tail stops half a line short of its speaker's face" {
  expect aim(alone)?.tail
    == Tail { base_start: Point(391, 149), tip: Point(400, 400), base_end: Point(409, 149) }
}

test "with no face, it stops short of the mouth" {
  expect aim(Panel { ..alone, keep_clear: [] })?.tail.tip == Point(400, 490)
}

test "a voice from off the panel gets a tail to the frame" {
  expect aim(large_panel([Point(-300, 100)]))?.tail.tip == Point(10, 100)
}

test "a tail stops at scenery in its way, and ignores what's behind or beyond it" {
  signs =
    [0, 300, 550].map(top => Region.rect(Rect { left: 300, top, right: 500, bottom: top + 20 }))
  found = aim(Panel { ..alone, keep_clear: signs })
  expect found?.tail.tip == Point(400, 290) and found?.is_obstructed == true
  expect aim(Panel { ..alone, keep_clear: [signs[0], signs[2]] })?.is_obstructed == false
}

test "no tail points into another speaker's face" {
  expect aim(large_panel([Point(400, 500), Point(400, 330)])) is none
}

test "a balloon that's against the face has no room for a tail" {
  expect aim(alone, oval_at(400, 345)) is none
}

test "tails and necks are attached, whichever way they run" {
  for degrees in 0..360 {
    angle = F64(degrees).to_radians()
    x = 400 + (280.0 * angle.cos()).to_int_clamped()
    y = 300 + (230.0 * angle.sin()).to_int_clamped()
    oval = oval_at(x, y)
    expect aim(large_panel([Point(400, 300)]), oval) is some(found)
      and found.tail.points(oval, Point(400, 300))
    expect neck_between(oval_at(400, 300), oval, 20) is some(neck)
      and joins(neck, oval_at(400, 300), oval)
  }
}

test "tails and necks are attached to either end of an oval of any proportions" {
  (short, long) = (each(2..40), each(40, 400, 4000, 40_000))
  (across, down) = each((1, 0), (-1, 0), (0, 1), (0, -1))
  oval = if down == 0 { oval_at(0, 0, long, short) } else { oval_at(0, 0, short, long) }
  far = 3 * long
  mouth = Point(across * far, down * far)
  frame = Rect { left: -far, top: -far, right: far, bottom: far }
  other = Oval { ..oval, center: mouth }
  expect aim(Panel { ..alone, frame, mouths: [mouth], keep_clear: [] }, oval) is some(found)
    and found.tail.points(oval, mouth)
  expect neck_between(oval, other, 20) is some(neck) and joins(neck, oval, other)
}
