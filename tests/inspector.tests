// Checks a layout against the rules in NOTES.md by walking around each shape's edge. It uses none
// of the package's own geometry.
import balloons { Balloon, Direction, Layout, Oval, Panel, Point, Rect, Speech }
import math { tau }

data Dot { x: F64, y: F64 }
type Figure = ellipse(Oval) | polygon(List<Point>)

// A figure that's drawn, and the balloons that it may touch.
data Part { figure: Figure, owners: List<Int> }

const steps = 48

pub fn inspect(layout: Layout, panel: Panel, speeches: [Speech]) {
  said = layout.balloons.map(balloon => Speech {
    speaker: balloon.outline.speaker,
    words: balloon.lines.flat_map(line => line.words),
  })

  expect said + layout.deferred == speeches

  inspect_order(layout.balloons.map(balloon => balloon.outline.oval), panel.direction)
  inspect_overlaps(layout.balloons, panel)
  inspect_chains(layout.balloons, panel)
  for balloon in layout.balloons {
    text_corners = balloon.lines.flat_map(line => corners(line.box))
    expect text_corners.all(corner => has(:ellipse(balloon.outline.oval), dot(corner)))
  }
}

fn inspect_order(ovals: [Oval], direction: Direction) {
  forward = if direction == :left_to_right { 1 } else { -1 }
  for i, later in ovals {
    top = later.center.y - later.radius_y
    for earlier in ovals[..i] {
      expect top >= earlier.center.y - earlier.radius_y
      expect top >= earlier.center.y + earlier.radius_y
        or forward * (later.center.x - earlier.center.x) >= max(later.radius_x, earlier.radius_x)
    }
  }
}

fn inspect_overlaps(balloons: [Balloon], panel: Panel) {
  bodies = List.filled_by(balloons.size, i => Part {
    figure: :ellipse(balloons[i].outline.oval),
    owners: [i],
  })

  connectors = connectors_of(balloons)
  regions = panel.keep_clear.map(region => match region {
    :rect(rect) => Figure.polygon(corners(rect))
    :oval(oval) => Figure.ellipse(oval)
  })

  frame = Figure.polygon(corners(panel.frame))
  for drawn in bodies + connectors {
    expect edge(drawn.figure).all(at => has(frame, at))
    expect not regions.any(region => meet(drawn.figure, region))
    expect not panel.mouths.any(mouth => has(drawn.figure, dot(mouth)))
    for i, body in bodies {
      expect meet(drawn.figure, body.figure) == drawn.owners.has(i)
    }
  }

  for i, connector in connectors {
    expect not connectors[..i].any(other => meet(connector.figure, other.figure))
  }
}

fn connectors_of(balloons: [Balloon]) -> List<Part> {
  var parts = List<Part>()
  for i, balloon in balloons {
    if balloon.outline.tail is some(tail) {
      parts.push(Part { figure: :polygon([tail.base_start, tail.tip, tail.base_end]), owners: [i] })
    }

    if balloon.outline.neck is some(neck) {
      parts.push(Part { figure: :polygon([neck.a, neck.b, neck.c, neck.d]), owners: [i - 1, i] })
    }
  }

  parts
}

fn inspect_chains(balloons: [Balloon], panel: Panel) {
  outlines = balloons.map(balloon => balloon.outline)
  for chain in outlines.chunks_by(outline => outline.speaker) {
    expect chain.count(outline => outline.tail is not none) == 1
    for i, outline in chain {
      expect (outline.neck is none) == (i == 0)
      tail = outline.tail else continue

      // Going to the mouth by way of the tip is hardly a detour.
      (center, mouth) = (outline.oval.center, panel.mouths[outline.speaker])
      expect length(center, tail.tip) + length(tail.tip, mouth) < length(center, mouth) + 0.5
      expect not has(:ellipse(outline.oval), dot(tail.tip))
    }
  }
}

fn meet(one: Figure, other: Figure) -> Bool {
  edge(one).any(at => has(other, at)) or edge(other).any(at => has(one, at))
}

fn edge(figure: Figure) -> List<Dot> {
  match figure {
    :ellipse(oval) => List.filled_by(steps, step => {
      angle = tau * F64(step) / F64(steps)
      Dot {
        x: F64(oval.center.x) + F64(oval.radius_x) * angle.cos(),
        y: F64(oval.center.y) + F64(oval.radius_y) * angle.sin(),
      }
    })
    :polygon(points) => List.filled_by(steps * points.size, step => {
      (from, to) = (dot(points[step / steps]), dot(points[(step / steps + 1) % points.size]))
      share = F64(step % steps) / F64(steps)
      Dot { x: from.x + (to.x - from.x) * share, y: from.y + (to.y - from.y) * share }
    })
  }
}

fn has(figure: Figure, at: Dot) -> Bool {
  match figure {
    :ellipse(oval) => {
      across = (at.x - F64(oval.center.x)) * F64(oval.radius_y)
      down = (at.y - F64(oval.center.y)) * F64(oval.radius_x)
      across * across + down * down <= F64(oval.radius_x * oval.radius_y).powi(2)
    }
    :polygon(points) => is_among(points, at) and is_on_one_side(points, at)
  }
}

// A flat polygon's sides alone would let in the whole line that it's on.
fn is_among(points: [Point], at: Dot) -> Bool {
  points.any(point => F64(point.x) <= at.x)
    and points.any(point => F64(point.x) >= at.x)
    and points.any(point => F64(point.y) <= at.y)
    and points.any(point => F64(point.y) >= at.y)
}

fn is_on_one_side(points: [Point], at: Dot) -> Bool {
  var is_left = true, is_right = true
  for i, point in points {
    (from, to) = (dot(point), dot(points[(i + 1) % points.size]))
    turn = (to.x - from.x) * (at.y - from.y) - (to.y - from.y) * (at.x - from.x)
    if turn > 0.0 { is_left = false }
    if turn < 0.0 { is_right = false }
  }

  is_left or is_right
}

fn corners(rect: Rect) -> List<Point> {
  Rect { left, top, right, bottom } = rect
  [Point(left, top), Point(right, top), Point(right, bottom), Point(left, bottom)]
}

fn dot(point: Point) -> Dot { Dot { x: F64(point.x), y: F64(point.y) } }
fn length(from: Point, to: Point) -> F64 { F64(to.x - from.x).hypot(F64(to.y - from.y)) }
