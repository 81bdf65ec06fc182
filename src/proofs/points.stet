// Why a shape that's disjoint from a region has none of the points that the region holds.
import ../geometry { Oval, Point, Rect }
import ../scene { Region }
import ../separation { ExactPoint, Weights, are_disjoint, covers, is_blend }

pub proof fn no_protected_point_is_covered(balloon: Oval, region: Region, point: Point) {
  require are_disjoint(:oval(balloon), region.shape()), region.holds(point)
  claim not balloon.holds(point)

  match region {
    :oval(oval) => { oval_covers(balloon, point, 1) }
    :rect(rect) => {
      (width, height) = (max(rect.width(), 1), max(rect.height(), 1))
      rect_covers(rect, point, width, height)
    }
  }
}

pub spec fn at_scale(point: Point, scale: Int) -> ExactPoint {
  ExactPoint { x: point.x * scale, y: point.y * scale, scale }
}

proof fn oval_covers(oval: Oval, point: Point, scale: Int) {
  require scale > 0
  claim if oval.holds(point) { covers(:oval(oval), at_scale(point, scale)) }
}

proof fn rect_covers(rect: Rect, point: Point, width: Int, height: Int) {
  require rect.holds(point), width == max(rect.width(), 1), height == max(rect.height(), 1)
  claim covers(rect.shape(), at_scale(point, width * height))

  (x, y) = (point.x - rect.left, point.y - rect.top)
  weights = Weights {
    a: (width - x) * (height - y),
    b: x * (height - y),
    c: x * y,
    d: (width - x) * y,
  }

  prove rect.shape() is :quad(quad) and is_blend(at_scale(point, width * height), quad, weights)
}
