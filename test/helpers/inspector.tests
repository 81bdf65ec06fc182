// Checks a layout against the rules in NOTES.md, with none of the package's own geometry.
import balloons {
  Balloon, Direction, Layout, Lettering, Outline, Oval, Panel, Point, Rect, Speech, Tail,
}
import ./figures {
  Figure, bend, clearance, corners, dot, edge, figure_of, has, is_flat, length, meet,
}

// A figure that's drawn, and the balloons that it may touch.
data Part { figure: Figure, owners: List<Int> }

pub fn inspect(layout: Layout, panel: Panel, speeches: [Speech], lettering: Lettering) {
  said = layout.balloons.map(balloon => Speech {
    speaker: balloon.outline.speaker,
    words: balloon.lines.flat_map(line => line.words),
  })

  expect said + layout.deferred == speeches

  inspect_order(layout.balloons.map(balloon => balloon.outline.oval), panel.direction)
  inspect_overlaps(layout.balloons, panel)
  inspect_chains(layout.balloons, panel)
  for balloon in layout.balloons { inspect_text(balloon, lettering) }

  outlines = layout.balloons.map(balloon => balloon.outline)
  expect narrowest_gap(outlines, panel) >= F64(lettering.gap) - rounding_error
  for i in 0..outlines.size { expect distraction_for(i, outlines, panel) is none }
  for outline in outlines { expect mistaken_speaker(outline, panel) is none }
}

const rounding_error = 0.000001

// The least room between a balloon and another, a region, a mouth or the frame.
fn narrowest_gap(outlines: [Outline], panel: Panel) -> F64 {
  var neighbors = panel.keep_clear.map(region => figure_of(region))
  neighbors.append(panel.mouths.map(mouth => Figure.polygon([mouth])))
  neighbors.push(:polygon(corners(panel.frame)))

  var least = F64.infinity()
  for outline in outlines {
    body = Figure.ellipse(outline.oval)
    for neighbor in neighbors { least = min(least, clearance(body, neighbor)) }
    neighbors.push(body)
  }

  least
}

type Distraction = face | mouth | balloon | sight_line

// What a reader would run into, on the way from this balloon's tail to its speaker's mouth.
fn distraction_for(index: Size, outlines: [Outline], panel: Panel) -> Distraction? {
  line = try sight_line(outlines[index], panel)
  mouth = panel.mouths[outlines[index].speaker]
  for face in panel.keep_clear.map(region => figure_of(region)) {
    is_anothers = not has(face, dot(mouth)) and panel.mouths.any(other => has(face, dot(other)))
    if is_anothers and meet(face, :polygon(corners(panel.frame))) and meet(line, face) {
      return :face
    }
  }

  tip = (try outlines[index].tail).tip
  for other in panel.mouths {
    is_in_view = has(:polygon(corners(panel.frame)), dot(other))
    if other != mouth and is_in_view and bend(tip, other, mouth) < 26.0 { return :mouth }
  }

  for i, other in outlines {
    if i == index { continue }
    if meet(line, :ellipse(other.oval)) { return :balloon }
    other_line = sight_line(other, panel) else continue
    if panel.mouths[other.speaker] != mouth and meet(line, other_line) { return :sight_line }
  }

  none
}

// The mouth of someone who's so much nearer this tail's tip that they'd be given the line.
fn mistaken_speaker(outline: Outline, panel: Panel) -> Point? {
  (tip, own) = ((try outline.tail).tip, panel.mouths[outline.speaker])
  in_view = panel.mouths.filter(mouth => has(:polygon(corners(panel.frame)), dot(mouth)))
  if not in_view.has(own) { return none }
  in_view.first_where(other => length(tip, own) > 1.5 * length(tip, other) + rounding_error)
}

fn sight_line(outline: Outline, panel: Panel) -> Figure? {
  :polygon([(try outline.tail).tip, panel.mouths[outline.speaker]])
}

fn inspect_text(balloon: Balloon, lettering: Lettering) {
  Oval { center, radius_x, radius_y } = balloon.outline.oval
  padding = lettering.padding
  unpadded = Oval { center, radius_x: radius_x - padding, radius_y: radius_y - padding }
  (first, last) = (balloon.lines[0].box, balloon.lines[balloon.lines.size - 1].box)
  expect (first.top + last.bottom - 2 * center.y).abs() <= 1
  for i, line in balloon.lines {
    Rect { left, top, right, bottom } = line.box
    spaces = (line.words.size - 1) * lettering.space_width
    expect right - left == line.words.sum(word => word.width) + spaces
    expect bottom - top == lettering.line_height
    expect (left + right - 2 * center.x).abs() <= 1
    expect i == 0 or top == balloon.lines[i - 1].box.bottom
    expect corners(line.box).all(corner => has(:ellipse(unpadded), dot(corner)))
  }
}

fn inspect_order(ovals: [Oval], direction: Direction) {
  forward = if direction == :left_to_right { 1 } else { -1 }
  for i, later in ovals {
    top = later.center.y - later.radius_y
    for earlier in ovals[..i] {
      expect top >= earlier.center.y - earlier.radius_y
      expect top >= earlier.center.y + earlier.radius_y
        or forward * (later.center.x - earlier.center.x) >= max(later.radius_x, earlier.radius_x)
    }
  }
}

fn inspect_overlaps(balloons: [Balloon], panel: Panel) {
  bodies = List.filled_by(balloons.size, i => Part {
    figure: :ellipse(balloons[i].outline.oval),
    owners: [i],
  })

  connectors = connectors_of(balloons)
  regions = panel.keep_clear.map(region => figure_of(region))
  frame = Figure.polygon(corners(panel.frame))
  for drawn in bodies + connectors {
    expect edge(drawn.figure).all(at => has(frame, at))
    expect not regions.any(region => meet(drawn.figure, region))
    expect not panel.mouths.any(mouth => has(drawn.figure, dot(mouth)))
    for i, body in bodies {
      expect meet(drawn.figure, body.figure) == drawn.owners.has(i)
    }
  }

  for i, connector in connectors {
    expect not is_flat(connector.figure)
    expect not connectors[..i].any(other => meet(connector.figure, other.figure))
  }
}

fn connectors_of(balloons: [Balloon]) -> List<Part> {
  var parts = List<Part>()
  for i, balloon in balloons {
    if balloon.outline.tail is some(tail) {
      parts.push(Part { figure: :polygon([tail.base_start, tail.tip, tail.base_end]), owners: [i] })
    }

    if balloon.outline.neck is some(neck) {
      parts.push(Part { figure: :polygon([neck.a, neck.b, neck.c, neck.d]), owners: [i - 1, i] })
    }
  }

  parts
}

fn inspect_chains(balloons: [Balloon], panel: Panel) {
  outlines = balloons.map(balloon => balloon.outline)
  for chain in outlines.chunks_by(outline => outline.speaker) {
    expect chain.count(outline => outline.tail is not none) == 1
    for i, outline in chain {
      expect (outline.neck is none) == (i == 0)
      tail = outline.tail else continue

      // Going to the mouth by way of the tip is hardly a detour.
      (center, mouth) = (outline.oval.center, panel.mouths[outline.speaker])
      expect length(center, tail.tip) + length(tail.tip, mouth) < length(center, mouth) + 0.5
      expect not has(:ellipse(outline.oval), dot(tail.tip))

      // From the tip, the mouth is ahead and the base is behind.
      for corner in [tail.base_start, tail.base_end] {
        expect length(corner, tail.tip).hypot(length(tail.tip, mouth)) < length(corner, mouth)
      }
    }
  }
}

// The rest tries the inspector itself, on layouts that are known to be wrong.

const bare = Panel {
  frame: Rect { left: 0, top: 0, right: 800, bottom: 600 },
  mouths: [Point(200, 550), Point(600, 550)],
  keep_clear: [],
  direction: :left_to_right,
}

fn circle_at(x: Int, y: Int) -> Outline {
  oval = Oval { center: Point(x, y), radius_x: 50, radius_y: 50 }
  Outline { speaker: 0, oval, tail: none, neck: none }
}

test "the inspector measures the gap to the frame, a mouth, a region and a balloon" {
  sign = Rect { left: 600, top: 0, right: 800, bottom: 300 }
  panel = Panel { ..bare, keep_clear: [:rect(sign), :oval(circle_at(400, 400).oval)] }
  near = each(
    circle_at(55, 400),
    circle_at(200, 495),
    circle_at(545, 177),
    circle_at(463, 484),
    circle_at(284, 263),
  )
  expect 5.0 <= narrowest_gap([circle_at(200, 200), near], panel) < 5.25
}

fn pointing_down(speaker: Size, x: Int) -> Outline {
  tail = Tail { base_start: Point(x - 5, 145), tip: Point(x, 180), base_end: Point(x + 5, 145) }
  Outline { ..circle_at(x, 100), speaker, tail }
}

test "the inspector sees what lies between a tail and its mouth" {
  first = pointing_down(0, 200)
  other_face = Rect { left: 190, top: 300, right: 700, bottom: 301 }
  crowd = Panel {
    ..bare,
    mouths: [Point(200, 550), Point(600, 300)],
    keep_clear: [:rect(other_face)],
  }

  expect distraction_for(0, [first, pointing_down(1, 600)], bare) is none
  expect distraction_for(0, [first], crowd) == :face
  expect distraction_for(0, [first], Panel { ..bare, mouths: bare.mouths + [Point(220, 400)] })
    == :mouth
  expect distraction_for(0, [first, circle_at(249, 400)], bare) == :balloon
  expect distraction_for(0, [pointing_down(1, 200), pointing_down(0, 613)], bare) == :sight_line
}

test "the inspector sees who a tail ends beside" {
  (own, other, is_mistaken) = each(
    (Point(200, 480), Point(0, 180), false),
    (Point(200, 481), Point(0, 180), true),
    (Point(200, 600), Point(-1, 180), false),
    (Point(200, 601), Point(0, 180), false),
  )
  panel = Panel { ..bare, mouths: [own, other] }
  expect (mistaken_speaker(pointing_down(0, 200), panel) == other) == is_mistaken
}
