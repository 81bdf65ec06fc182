// A speech that's longer than any panel could hold is deferred. Sizing its oval once
// overflowed.
import balloons { Lettering, Panel, Point, Rect, Speech, Word, lay_out }

const million = 1_000_000

fn main() -> u8 {
  panel = Panel {
    frame: Rect { left: -million, top: -million, right: million, bottom: million },
    mouths: [Point(0, million)],
    keep_clear: [],
    direction: :left_to_right,
  }

  words = List.filled(11 * million, Word { text: "", width: million })
  lettering = Lettering { line_height: million, space_width: million, padding: 0, gap: 0 }
  layout = lay_out(panel, [Speech { speaker: 0, words }], lettering)
  if layout.balloons.is_empty() and layout.deferred.size == 1 { 0 } else { 1 }
}
