// Draws a panel and its balloons as SVG.
import balloons { Balloon, Line, Oval, Panel, Point, Rect }
import markup

pub fn page(width: Int, height: Int, panels: [Html]) -> Html {
  """
    <svg xmlns="http://www.w3.org/2000/svg" width="{width}" height="{height}">
    <rect width="100%" height="100%" fill="white"/>
    {panels}
    </svg>
    """
}

pub fn panel_picture(panel: Panel, balloons: [Balloon], font_size: Int) -> Html {
  regions = panel.keep_clear.map(region => match region {
    :rect(rect) => rectangle(rect)
    :oval(oval) => ellipse(oval)
  })

  mouths = panel.mouths
    .filter(mouth => panel.frame.holds(mouth))
    .map(center => ellipse(Oval { center, radius_x: 9, radius_y: 4 }))

  lines = balloons.flat_map(balloon => balloon.lines.map(line => text(line, font_size)))

  // Stroking every shape and then filling them all leaves one outline around each chain.
  shapes = balloon_shapes(balloons)
  """
    <g fill="#cfe3ee" stroke="black" stroke-width="3">{rectangle(panel.frame)}</g>
    <g fill="#f2c79b" stroke="#8a5a3c">{regions}</g>
    <g fill="#8a2f2f">{mouths}</g>
    <g stroke="black" stroke-width="4" stroke-linejoin="round">{shapes}</g>
    <g fill="white">{shapes}</g>
    <g font-family="monospace" font-size="{font_size}" text-anchor="middle">{lines}</g>
    """
}

fn balloon_shapes(balloons: [Balloon]) -> List<Html> {
  var shapes = List<Html>()
  for balloon in balloons {
    outline = balloon.outline
    shapes.push(ellipse(outline.oval))
    if outline.tail is some(tail) {
      shapes.push(polygon([tail.base_start, tail.tip, tail.base_end]))
    }

    if outline.neck is some(neck) { shapes.push(polygon([neck.a, neck.b, neck.c, neck.d])) }
  }

  shapes
}

fn text(line: Line, font_size: Int) -> Html {
  middle = (line.box.left + line.box.right) / 2
  baseline = line.box.bottom - font_size / 4
  "<text x='{middle}' y='{baseline}'>{line.text()}</text>"
}

fn rectangle(rect: Rect) -> Html {
  "<rect x='{rect.left}' y='{rect.top}' width='{rect.width()}' height='{rect.height()}'/>"
}

fn ellipse(oval: Oval) -> Html {
  "<ellipse cx='{oval.center.x}' cy='{oval.center.y}' rx='{oval.radius_x}' ry='{oval.radius_y}'/>"
}

fn polygon(corners: [Point]) -> Html {
  points = corners.map(corner => "{corner.x},{corner.y}").join(" ")
  "<polygon points='{points}'/>"
}
