// Finds the spots for one shape that could be read next after a draft's balloons.
import ./geometry { Oval }
import ./order { reads_after }
import ./outline { Outline }
import ./separation { are_plainly_close }
import ./spots { Spot, Survey }
import ./wrap { Wrapping }

// Many drafts try the same rows, so each row's spots are kept under its y.
pub type Finder {
  pub readonly survey: read Survey,
  pub readonly shape: read Wrapping,
  columns: List<Int>,
  rows: List<Int>,
  spots_by_row: Map<Int, List<Spot>>,
}
  claim every _, spots in @spots_by_row {
    every spot in spots { @survey.is_spot_for(@shape, spot) }
  }

pub fn Finder.new(survey: Survey, shape: Wrapping) -> Finder {
  Finder {
    survey,
    shape,
    columns: survey.columns(shape),
    rows: survey.rows(shape),
    spots_by_row: Map(),
  }
}

// The grid's spots, and others that are right next to the last balloon, which the grid would miss.
// It leaves out a row if the least that a spot there could cost isn't affordable.
pub fn Finder.spots_after(
  edit self,
  outlines: [Outline],
  is_affordable: pure fn(F64) -> Bool,
) -> List<Spot> {
  claim every spot in result { @survey.is_spot_for(@shape, spot) }
  claim identical(@survey, old @survey) and identical(@shape, old @shape)

  last = outlines.last()?.oval
  var spots = List<Spot>(), rows = copy @rows
  if last is some(previous) {
    highest = previous.top() + @shape.radius_y
    rows.retain(y => y > highest)
    rows.push(highest)
    for outline in outlines {
      under = outline.oval.bottom() + @clearance() + @shape.radius_y
      if under > highest { rows.push_unique(under) }
    }

    spots = @spots_around(previous)
  }

  for y in rows {
    if not is_affordable(@survey.least_cost_in_row(@shape, y)) { continue }
    spots.extend(@spots_by_row.get_or_insert_by(y, () => spots_along(@survey, @shape, @columns, y)))
  }

  if last is some(previous) {
    // This only saves work, so in a long dialogue it isn't worth looking at every balloon.
    neighbors = outlines.last_items(4)
    spots.retain(spot => {
      reads_after(spot.oval, previous, @survey.panel.direction)
        and not neighbors.any(
          other => are_plainly_close(spot.oval, other.oval, @survey.lettering.gap)
        )
    })
  }

  spots
}

fn spots_along(survey: Survey, shape: Wrapping, columns: [Int], y: Int) -> List<Spot> {
  claim every spot in result { survey.is_spot_for(shape, spot) }

  columns.filter_map(x => survey.spot_at(shape, x, y))
}

// Points on the lower half of a circle, in percent of its radius. They're a little outside it,
// since ovals of different shapes need more room along a diagonal.
const ring = [(100, 0), (97, 40), (75, 75), (0, 100), (-75, 75), (-97, 40), (-100, 0)]

fn Finder.spots_around(self, previous: Oval) -> List<Spot> {
  claim every spot in result { @survey.is_spot_for(@shape, spot) }

  center = previous.center
  across = previous.radius_x + @clearance() + @shape.radius_x
  down = previous.radius_y + @clearance() + @shape.radius_y
  ring.filter_map(((x, y)) => {
    row = if y == 0 { previous.top() + @shape.radius_y } else { center.y + down * y / 100 }
    @survey.spot_at(@shape, center.x + across * x / 100, row)
  })
}

fn Finder.clearance(self) -> Int { @survey.lettering.gap + 1 }
