// Why shapes whose shadows don't meet have no point in common.
part of separation

// What `shadow_of` works out, in terms of a shape's corners or radii.
spec fn falls_within(shape: Shape, axis: Axis, shadow: Shadow) -> Bool {
  match shape {
    :oval(oval) => {
      (across, down) = (oval.radius_x * axis.x, oval.radius_y * axis.y)
      reach = shadow.high - axis.position_of(oval.center)
      reach >= 0
        and shadow.low == shadow.high - 2 * reach
        and across * across + down * down <= reach * reach
    }
    :quad(quad) => {
      shadow.low <= axis.position_of(quad.a) <= shadow.high
        and shadow.low <= axis.position_of(quad.b) <= shadow.high
        and shadow.low <= axis.position_of(quad.c) <= shadow.high
        and shadow.low <= axis.position_of(quad.d) <= shadow.high
    }
  }
}

spec fn is_shaded(point: ExactPoint, axis: Axis, shadow: Shadow) -> Bool {
  shadow.low * point.scale <= axis.x * point.x + axis.y * point.y <= shadow.high * point.scale
}

proof fn parted_shadows(first: Shape, second: Shape, axis: Axis, one: Shadow, other: Shadow) {
  require falls_within(first, axis, one), falls_within(second, axis, other)
  claim if one.high < other.low or other.high < one.low {
    are_disjoint(first, second) and are_disjoint(second, first)
  }

  if one.high < other.low or other.high < one.low {
    prove every point: ExactPoint { not (covers(first, point) and covers(second, point)) } by {
      if covers(first, point) and covers(second, point) {
        shape_is_shaded(first, point, axis, one)
        shape_is_shaded(second, point, axis, other)
      }
    }
  }
}

proof fn shape_is_shaded(shape: Shape, point: ExactPoint, axis: Axis, shadow: Shadow) {
  require falls_within(shape, axis, shadow), covers(shape, point)
  claim is_shaded(point, axis, shadow)

  match shape {
    :oval(oval) => oval_is_shaded(oval, point, axis, shadow)
    :quad(_) => {}  // A blend of the corners falls between the corners.
  }
}

proof fn oval_is_shaded(oval: Oval, point: ExactPoint, axis: Axis, shadow: Shadow) {
  require falls_within(:oval(oval), axis, shadow), point.scale > 0, is_in_oval(point, oval)
  claim is_shaded(point, axis, shadow)

  (x, y) = (point.x - oval.center.x * point.scale, point.y - oval.center.y * point.scale)
  (wide, tall) = (oval.radius_x, oval.radius_y)
  reach = shadow.high - axis.position_of(oval.center)
  cauchy_schwarz(x * tall, y * wide, wide * tall * point.scale, wide * axis.x, tall * axis.y, reach)
}

// If (a, b) is no longer than m, and (c, d) no longer than n, their dot product is within m * n.
proof fn cauchy_schwarz(a: Int, b: Int, m: Int, c: Int, d: Int, n: Int) {
  require m >= 0, n >= 0, a * a + b * b <= m * m, c * c + d * d <= n * n
  claim -(m * n) <= a * c + b * d <= m * n

  (dot, cross) = (a * c + b * d, a * d - b * c)

  // By Lagrange's identity, these are the legs of a right triangle.
  prove dot * dot + cross * cross == (a * a + b * b) * (c * c + d * d)
  scaling_keeps_order(0, a * a + b * b, m * m, c * c + d * d)
  leg_is_shorter(dot, cross, m * n)
}

proof fn leg_is_shorter(leg: Int, other_leg: Int, limit: Int) {
  require limit >= 0, leg * leg + other_leg * other_leg <= limit * limit
  claim -limit <= leg <= limit
}

proof fn scaling_keeps_order(low: Int, value: Int, high: Int, factor: Int) {
  require low <= value <= high, factor >= 0
  claim low * factor <= value * factor <= high * factor
}
