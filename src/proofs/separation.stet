// Why shapes whose shadows don't meet have no point in common, and are as far apart as those.
part of separation

// What `shadow_of` works out, in terms of a shape's corners or radii.
spec fn falls_within(shape: Shape, axis: Axis, shadow: Shadow) -> Bool {
  match shape {
    :oval(oval) => {
      (across, down) = (oval.radius_x * axis.x, oval.radius_y * axis.y)
      reach = shadow.high - axis.position_of(oval.center)
      reach >= 0
        and shadow.low == shadow.high - 2 * reach
        and across * across + down * down <= reach * reach
    }
    :quad(quad) => {
      shadow.low <= axis.position_of(quad.a) <= shadow.high
        and shadow.low <= axis.position_of(quad.b) <= shadow.high
        and shadow.low <= axis.position_of(quad.c) <= shadow.high
        and shadow.low <= axis.position_of(quad.d) <= shadow.high
    }
  }
}

spec fn is_shaded(point: ExactPoint, axis: Axis, shadow: Shadow) -> Bool {
  shadow.low * point.scale <= axis.x * point.x + axis.y * point.y <= shadow.high * point.scale
}

proof fn parted_shadows(first: Shape, second: Shape, axis: Axis, one: Shadow, other: Shadow) {
  require falls_within(first, axis, one), falls_within(second, axis, other)
  claim if one.high < other.low or other.high < one.low {
    are_disjoint(first, second) and are_disjoint(second, first)
  }

  if one.high < other.low or other.high < one.low {
    prove every point: ExactPoint { not (covers(first, point) and covers(second, point)) } by {
      if covers(first, point) and covers(second, point) {
        shape_is_shaded(first, point, axis, one)
        shape_is_shaded(second, point, axis, other)
      }
    }
  }
}

proof fn spaced_shadows(
  first: Shape,
  second: Shape,
  axis: Axis,
  low: Shadow,
  high: Shadow,
  gap: Length,
) {
  require falls_within(first, axis, low), falls_within(second, axis, high)
  claim if high.low - low.high > gap * axis_length {
    are_spaced(first, second, gap) and are_spaced(second, first, gap)
  }

  if high.low - low.high > gap * axis_length {
    prove every one: ExactPoint {
      every other: ExactPoint {
        if covers(first, one) and covers(second, other) {
          are_farther_than(one, other, gap) and are_farther_than(other, one, gap)
        }
      }
    } by {
      shape_is_shaded(first, one, axis, low)
      shape_is_shaded(second, other, axis, high)
      spaced_points(one, other, axis, low.high, high.low, gap)
    }
  }
}

// Two points are at least as far apart as they are along an axis.
proof fn spaced_points(
  one: ExactPoint,
  other: ExactPoint,
  axis: Axis,
  low: Int,
  high: Int,
  gap: Length,
) {
  require one.scale > 0, other.scale > 0, high - low > gap * axis_length
  require axis.x * one.x + axis.y * one.y <= low * one.scale
  require axis.x * other.x + axis.y * other.y >= high * other.scale
  claim are_farther_than(one, other, gap) and are_farther_than(other, one, gap)

  across = other.x * one.scale - one.x * other.scale
  down = other.y * one.scale - one.y * other.scale
  limit = gap * one.scale * other.scale

  // Points within the limit couldn't be this far apart along the axis.
  prove across * axis.x + down * axis.y > limit * axis_length
  if across * across + down * down <= limit * limit {
    cauchy_schwarz(across, down, limit, axis.x, axis.y, axis_length)
  }
}

proof fn shape_is_shaded(shape: Shape, point: ExactPoint, axis: Axis, shadow: Shadow) {
  require falls_within(shape, axis, shadow), covers(shape, point)
  claim is_shaded(point, axis, shadow)

  match shape {
    :oval(oval) => oval_is_shaded(oval, point, axis, shadow)
    :quad(_) => {}  // A blend of the corners falls between the corners.
  }
}

proof fn oval_is_shaded(oval: Oval, point: ExactPoint, axis: Axis, shadow: Shadow) {
  require falls_within(:oval(oval), axis, shadow), point.scale > 0, is_in_oval(point, oval)
  claim is_shaded(point, axis, shadow)

  (x, y) = (point.x - oval.center.x * point.scale, point.y - oval.center.y * point.scale)
  (wide, tall) = (oval.radius_x, oval.radius_y)
  reach = shadow.high - axis.position_of(oval.center)
  cauchy_schwarz(x * tall, y * wide, wide * tall * point.scale, wide * axis.x, tall * axis.y, reach)
}

proof fn shrinks_to_an_axis(x: Int, y: Int, length: Int) {
  require length > 0, x * x + y * y <= length * length

  spec across = x * axis_length / length
  spec down = y * axis_length / length
  claim across * across + down * down <= axis_length * axis_length
  claim -axis_length <= across <= axis_length and -axis_length <= down <= axis_length

  quotient_is_shorter(x * axis_length, length)
  quotient_is_shorter(y * axis_length, length)
}

proof fn quotient_is_shorter(value: Int, divisor: Int) {
  require divisor > 0

  spec rounded = value / divisor * divisor
  claim rounded * rounded <= value * value
}
