import ./geometry { Rect, segment }

fn oval_at(x: Int, y: Int, radius_x: Int = 100, radius_y: Int = 50) -> Shape {
  :oval(Oval { center: Point(x, y), radius_x, radius_y })
}

test "ovals that touch aren't apart" {
  expect not are_apart(oval_at(0, 0), oval_at(200, 0), 0)
  expect are_apart(oval_at(0, 0), oval_at(201, 0), 0)
}

test "the gap is kept" {
  expect not are_apart(oval_at(0, 0), oval_at(0, 110), 10)
  expect are_apart(oval_at(0, 0), oval_at(0, 111), 10)
}

test "a shape can nestle in the corner of an oval's box" {
  expect are_apart(oval_at(0, 0), oval_at(150, 75), 0)
  expect are_apart(oval_at(0, 0), Rect { left: 80, top: 40, right: 200, bottom: 200 }.shape(), 0)
}

test "a shape inside another isn't apart from it" {
  expect not are_apart(oval_at(0, 0), Point(10, 10).shape(), 0)
  expect not are_apart(
    oval_at(0, 0),
    Rect { left: -500, top: -500, right: 500, bottom: 500 }.shape(),
    0,
  )
}

test "segments that cross between whole units aren't apart" {
  expect not are_apart(segment(Point(0, 0), Point(1, 1)), segment(Point(0, 1), Point(1, 0)), 0)
}

test "long slanting segments can run side by side" {
  expect are_apart(segment(Point(0, 0), Point(1000, 90)), segment(Point(0, 5), Point(1000, 95)), 0)
}

test "the largest shapes don't overflow" {
  huge = oval_at(-1_000_000, -1_000_000, 1_000_000, 1_000_000)
  expect are_apart(huge, oval_at(500_000, 500_000, 1_000_000, 1_000_000), 0)
  expect not are_apart(huge, huge, 1_000_000)
}

test "an axis is nearly of full length, and square to its line" (from: Point, to: Point) {
  if from == to { return }
  Axis { x, y } = normal_to(from, to)
  (across, down) = (to.x - from.x, to.y - from.y)
  expect (x * x + y * y).isqrt() >= axis_length - 3
  expect (x * across + y * down).abs() <= across.abs() + down.abs()
}

test "a small shape that's just outside an oval is apart from it, however large that is" {
  size = each(100, 10_000, 200_000)
  (wide, tall) = each((size, size), (4 * size, size), (size, 4 * size))
  for degrees in 0..360 {
    // This is 30 units out from where the edge faces this way.
    (across, down) = (F64(degrees).to_radians().cos(), F64(degrees).to_radians().sin())
    reach = (F64(wide) * across).hypot(F64(tall) * down)
    x = (across * (F64(wide * wide) / reach + 30.0)).to_int_clamped()
    y = (down * (F64(tall * tall) / reach + 30.0)).to_int_clamped()
    for small in [oval_at(x, y, 15, 10), Point(x, y).shape()] {
      expect are_apart(small, oval_at(0, 0, wide, tall), 5)
      expect are_apart(oval_at(0, 0, wide, tall), small, 5)
    }
  }
}

test "ovals that are plainly close aren't parted by any axis" {
  (one, gap) = (Oval { center: Point(0, 0), radius_x: each(1, 7, 12), radius_y: 5 }, each(0, 3))
  for x in -30..=30 {
    for y in -30..=30 {
      other = Oval { center: Point(x, y), radius_x: 5, radius_y: 12 }
      if not are_plainly_close(one, other, gap) { continue }
      expect not compass.any(axis => separates(axis, :oval(one), :oval(other), gap))
      expect not has_separating_side(:oval(one), :oval(other), gap)
      expect not has_separating_side(:oval(other), :oval(one), gap)
    }
  }
}

test "shapes that plainly cross aren't parted by any axis" {
  other = each(oval_at(0, 0, 7, 4), oval_at(1, 0, 1, 9), segment(Point(-5, -2), Point(6, 3)))
  var count = 0
  for x in -12..=12 {
    for y in -12..=12 {
      line = segment(Point(x, y), Point(10, -6))
      if not plainly_cross(line, other) { continue }
      count += 1
      expect not compass.any(axis => separates(axis, line, other, 0))
      expect not has_separating_side(line, other, 0) and not has_separating_side(other, line, 0)
    }
  }

  expect count > 50
}
