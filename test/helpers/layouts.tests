// Ways to make a layout and to read one, which several files of tests share.
import balloons { BrokenLayout, Layout, Panel, Passage, Piece, Pin, Speech, lay_out_pinned }
import /src/division { preferred_breaks }
import ./inspector { inspect }
import ./samples { lettering }

// A layout without breaking, which has passed the inspector and is on its pins.
pub fn pinned(panel: Panel, speeches: [Speech], pins: [Pin]) -> Layout {
  layout = lay_out_pinned(panel, speeches, lettering, pins)
  inspect(layout, panel, speeches, lettering)
  for Pin { speech, center } in pins {
    expect speech >= layout.balloons.size or layout.balloons[speech].outline.oval.center == center
  }

  layout
}

pub fn word_counts(layout: BrokenLayout) -> List<Int> {
  layout.pieces.map(piece => piece.end - piece.start)
}

pub fn texts(layout: BrokenLayout) -> List<Text> {
  layout.balloons.map(balloon => balloon.lines.map(line => line.text()).join(" "))
}

// The tests make these for themselves, so that a slip in the package's own would show.
pub fn preferred_pieces(passages: [Passage], limit: Int) -> List<Piece> {
  var pieces = List<Piece>()
  for speech, passage in passages {
    breaks = preferred_breaks(passage, limit)
    for i, end in breaks[1..] {
      pieces.push(Piece {
        speech,
        start: breaks[i],
        end,
        has_mark_before: i == 0 and passage.is_continued,
      })
    }
  }

  pieces
}
