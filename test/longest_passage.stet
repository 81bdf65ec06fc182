// A million words are divided, and nearly all deferred. Under a large limit, trying every pair of
// breaks would take minutes.
import balloons {
  Breaking, Lettering, Panel, Passage, PassageWord, Point, Rect, Word, lay_out_broken,
}

const word_count = 1_000_001

fn main() -> u8 {
  panel = Panel {
    frame: Rect { left: 0, top: 0, right: 200, bottom: 170 },
    mouths: [Point(100, 150)],
    keep_clear: [],
    direction: :left_to_right,
  }

  words = List.filled(word_count, PassageWord { text: "and", width: 27 })
  passages = [Passage { speaker: 0, words }]
  lettering = Lettering { line_height: 18, space_width: 9, padding: 4, gap: 6 }
  for word_limit in [1, 25, 250_000, Int.max_value()] {
    breaking = Breaking { word_limit, mark: Word { text: "...", width: 27 } }
    layout = lay_out_broken(panel, passages, lettering, breaking)
    last = layout.pieces.last() else return 1
    if not last.has_mark_after or last.end + layout.deferred[0].words.size != word_count {
      return 1
    }
  }

  0
}
