// The positions that the search tries along one side of the panel. They're close together near the
// speaker and spread out from there, so even a huge panel has few.
import ./geometry { PositiveLength, max_coordinate }

// A span can reach past a region's center by its radius, a balloon's radius and the gap.
const max_position = 4 * max_coordinate

pub type Position = Int where -max_position <= it <= max_position

// There's at most a mark for each offset, on either side of the focus.
pub type Grid { marks: List<Int> } where marks.size <= 4 * max_position

// The stretch from `low` to `high`, along the same side.
pub data Span { low: Position, high: Position }

// Marks are `step` apart, or this fraction of their distance from the focus if that's more.
const spread = 8

pub fn Grid.new(side: Span, focus: Int, step: PositiveLength) -> Grid {
  require side.low <= side.high

  nearest = focus.clamp(side.low, side.high)
  var marks: List<Int> = [nearest], offset = step
  while offset < side.high - side.low {
    if nearest - offset > side.low { marks.push(nearest - offset) }
    if nearest + offset < side.high { marks.push(nearest + offset) }
    offset += max(step, offset / spread)
  }

  Grid { marks: marks.sorted() }
}

// The centers to try within `allowed`: its ends, the marks, and those just outside what's
// `blocked`.
pub fn Grid.centers(self, allowed: Span, blocked: [Span]) -> List<Int> {
  // Between two marks only the outermost is kept, so that many regions don't mean many centers.
  var before = blocked.map(span => span.low - 1).sorted()
  var after = blocked.map(span => span.high + 1).sorted().reversed()
  before.dedup_by(at => @marks_before(at))
  after.dedup_by(at => @marks_before(at))

  var centers = @marks + before + after + [allowed.low, allowed.high]
  centers.retain(at => allowed.low <= at <= allowed.high)
  centers.sort()
  centers.dedup()
  centers
}

const marks_per_band = 2

// Numbers the neighborhoods along the side, from 0 to below `band_count`.
pub fn Grid.band_of(self, at: Int) -> Size {
  claim result < @band_count()

  @marks_before(at) / marks_per_band
}

pub fn Grid.band_count(self) -> Size { @marks.size / marks_per_band + 1 }

fn Grid.marks_before(self, at: Int) -> Size {
  claim result <= @marks.size

  @marks.partition_point(mark => mark < at)
}
