// Facts about squares and products, for the proofs about shapes.

// If (a, b) is no longer than m, and (c, d) no longer than n, their dot product is within m * n.
pub proof fn cauchy_schwarz(a: Int, b: Int, m: Int, c: Int, d: Int, n: Int) {
  require m >= 0, n >= 0, a * a + b * b <= m * m, c * c + d * d <= n * n
  claim -(m * n) <= a * c + b * d <= m * n

  (dot, cross) = (a * c + b * d, a * d - b * c)

  // By Lagrange's identity, these are the legs of a right triangle.
  prove dot * dot + cross * cross == (a * a + b * b) * (c * c + d * d)
  scaling_keeps_order(0, a * a + b * b, m * m, c * c + d * d)
  leg_is_shorter(dot, cross, m * n)
}

pub proof fn leg_is_shorter(leg: Int, other_leg: Int, limit: Int) {
  require limit >= 0, leg * leg + other_leg * other_leg <= limit * limit
  claim -limit <= leg <= limit
}

pub proof fn scaling_keeps_order(low: Int, value: Int, high: Int, factor: Int) {
  require low <= value <= high, factor >= 0
  claim low * factor <= value * factor <= high * factor
}

pub proof fn square_grows(value: Int, limit: Int) {
  require -limit <= value <= limit
  claim value * value <= limit * limit
}
