import /test/helpers/samples { large_panel, oval_at }
import ./connectors { Target, neck_between }
import ./geometry { Point, Rect }

const panel = large_panel([Point(200, 550), Point(600, 550)])

fn spoken(speaker: Size, x: Int, y: Int, radius_y: Int = 40) -> Outline {
  oval = oval_at(x, y, 60, radius_y)
  aim = Target(panel, speaker, 20).aim_from(oval) else panic("the sample has room for a tail")
  Outline { speaker, oval, tail: aim.tail, neck: none }
}

fn joined(earlier: Outline, later: Outline) -> Outline {
  Outline { ..later, neck: neck_between(earlier.oval, later.oval, 20) }
}

fn allows(outlines: [Outline], next: Outline) -> Bool {
  extended(outlines, next, panel, 5) is not none
}

test "a reply has to be read after what it answers" {
  expect allows([spoken(0, 200, 100)], spoken(1, 600, 100))
  expect not allows([spoken(1, 600, 100)], spoken(0, 200, 100))
  expect allows([spoken(1, 600, 100)], spoken(0, 200, 180))
}

test "following the previous balloon isn't enough" {
  (tall, small) = (spoken(0, 400, 150, 140), spoken(1, 700, 60))
  expect not allows([tall, small], spoken(0, 70, 150))
}

test "a balloon can't cover a face, or leave the frame" {
  expect not allows([], spoken(0, 500, 520))
  expect not allows([], spoken(0, 59, 100))
}

test "a balloon can't sit on an earlier tail" {
  expect not allows([spoken(0, 200, 100)], spoken(1, 230, 250))
  expect allows([spoken(0, 200, 100)], spoken(1, 290, 250))
}

test "tails can't cross" {
  expect not allows([spoken(1, 200, 100)], spoken(0, 600, 100))
}

test "tails can't aim across each other, even if they stop before they meet" {
  crowd = Panel { ..panel, keep_clear: [:rect(Rect { ..panel.frame, top: 200 })] }
  (left, right) = (oval_at(200, 100), oval_at(600, 100))
  first = Outline {
    speaker: 1,
    oval: left,
    tail: Target(crowd, 1, 20).aim_from(left)?.tail,
    neck: none,
  }

  second = Outline {
    speaker: 0,
    oval: right,
    tail: Target(crowd, 0, 20).aim_from(right)?.tail,
    neck: none,
  }

  expect extended([], each(first, second), crowd, 5) is not none
  expect extended([first], second, crowd, 5) is none
}

test "a tail can't aim across another speaker's face, if any of that shows" {
  first = spoken(0, 200, 100)
  top = each(600, 601)
  face = Rect { left: 150, top, right: 250, bottom: 700 }
  below = Panel { ..panel, mouths: [Point(200, 800), Point(200, 650)], keep_clear: [:rect(face)] }
  expect (extended([], first, below, 5) is none) == (top == 600)
}

fn misleads(own: Point, other: Point) -> Bool {
  is_misleading(Point(200, 180), own, Panel { ..panel, mouths: [own, other] })
}

test "a tip may be exactly one and a half times as far from its mouth as from another" {
  other = each(Point(300, 180), Point(280, 120), Point(120, 240))
  expect not misleads(Point(200, 330), other)
  expect misleads(Point(201, 330), other)
}

test "only mouths in the frame or on its edge are measured against each other" {
  expect misleads(Point(200, 600), Point(0, 180))
  expect not misleads(Point(200, 600), Point(-1, 180))
  expect not misleads(Point(200, 601), Point(0, 180))
}

test "a neck is for one speaker's consecutive balloons, and they need it" {
  first = spoken(0, 100, 100)
  expect not allows([first], spoken(0, 300, 100))
  expect allows([first], joined(first, spoken(0, 300, 100)))
  expect not allows([first], joined(first, spoken(1, 300, 100)))
}

test "a tail can't run into its own balloon's neck" {
  empty = Panel { ..panel, mouths: [Point(200, 63)], keep_clear: [] }
  (left, right) = (oval_at(97, 32, 53, 29), oval_at(245, 101, 43, 29))
  target = Target(empty, 0, 20)
  first = Outline { speaker: 0, oval: left, tail: none, neck: none }
  second = joined(first, Outline { ..first, oval: right, tail: target.aim_from(right)?.tail })
  expect extended([first], Outline { ..second, tail: none }, empty, 0) is not none
  expect extended([first], second, empty, 0) is none
}

test "a chain keeps one tail" {
  first = spoken(0, 200, 100)
  beside = Outline { ..joined(first, spoken(0, 400, 100)), tail: none }
  under = joined(first, spoken(0, 200, 200))
  expect extended([first], beside, panel, 5) == [first, beside]
  expect extended([first], under, panel, 5) == [Outline { ..first, tail: none }, under]
}

test "a chain may give up a tail that's in its next balloon's way" {
  first = spoken(0, 200, 100)
  under = Outline { ..joined(first, spoken(0, 200, 200)), tail: none }
  expect not allows([first], under)
  expect extended([first], under, panel, 5, drops_tail: true)
    == [Outline { ..first, tail: none }, under]
}

test "a chain may wait for its tail, but no layout may end without it" {
  first = Outline { ..spoken(0, 200, 100), tail: none }
  second = joined(first, spoken(0, 200, 200))
  expect allows([], first) and allows([first], second)
  expect have_good_tails([first, second], panel)
  expect not have_good_tails([first], panel)
  expect not have_good_tails([first, Outline { ..second, tail: none }], panel)
  expect not have_good_tails([first, spoken(1, 600, 100)], panel)
}
