// A hundred thousand speeches are all pinned, though only the first few can be placed. Giving up
// their pins one at a time, with a search for each, would take hours.
import balloons {
  Breaking, Lettering, Panel, Passage, PassageWord, Pin, Point, Rect, Speech, Word,
  lay_out_broken_pinned, lay_out_pinned,
}

const speech_count = 100_000

fn main() -> u8 {
  panel = Panel {
    frame: Rect { left: 0, top: 0, right: 520, bottom: 400 },
    mouths: [Point(260, 390)],
    keep_clear: [],
    direction: :left_to_right,
  }

  // They run down the panel, over and over.
  pins = List.filled_by(speech_count, speech => {
    Pin { speech, center: Point(100 + speech % 2 * 100, 30 + speech % 12 * 28) }
  })

  lettering = Lettering { line_height: 18, space_width: 9, padding: 4, gap: 6 }
  speech = Speech { speaker: 0, words: [Word { text: "and", width: 27 }] }
  whole = lay_out_pinned(panel, List.filled(speech_count, speech), lettering, pins)

  passage = Passage { speaker: 0, words: [PassageWord { text: "and", width: 27 }] }
  breaking = Breaking { word_limit: 25, mark: Word { text: "...", width: 27 } }
  broken =
    lay_out_broken_pinned(panel, List.filled(speech_count, passage), lettering, breaking, pins)

  centers = whole.balloons.map(balloon => balloon.outline.oval.center)
  is_on_pins = centers == pins[..12].map(pin => pin.center)
  if is_on_pins and broken.balloons == whole.balloons { 0 } else { 1 }
}
