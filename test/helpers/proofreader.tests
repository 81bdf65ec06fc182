// Checks a broken layout against the rules in NOTES.md, with none of the package's own helpers.
import balloons {
  Breaking, BrokenLayout, Layout, Panel, Passage, PassageWord, Piece, Pin, Speech, Word, WordLimit,
  lay_out_broken, lay_out_broken_pinned, lay_out_pinned,
}
import ./inspector { inspect }
import ./samples { lettering_of, mark_of }

pub fn proofread(
  panel: Panel,
  passages: [Passage],
  limit: WordLimit = 25,
  pins: [Pin] = [],
  size: Int = 9,
) -> BrokenLayout {
  (style, breaking) = (lettering_of(size), Breaking { word_limit: limit, mark: mark_of(size) })
  layout = if pins.is_empty() {
    lay_out_broken(panel, passages, style, breaking)
  } else {
    lay_out_broken_pinned(panel, passages, style, breaking, pins)
  }

  speeches = layout.pieces.map(piece => as_speech(piece, passages, size))
  inspect(Layout { balloons: layout.balloons, deferred: [] }, panel, speeches, style)

  // Each piece is taken off the front of the dialogue.
  var rest = copy passages
  for i, piece in layout.pieces {
    Passage { words, is_continued, .. } = passages[piece.speech]
    expect piece.speech == passages.size - rest.size
    expect piece.start == words.size - rest[0].words.size
    expect 1 <= piece.end - piece.start <= limit

    is_inside = piece.end < words.size and not words[piece.end - 1].ends_sentence
    expect piece.has_mark_before == (is_continued and piece.start == 0)
    expect piece.has_mark_after == (is_inside and i == layout.pieces.size - 1)
    if is_inside {
      (start, end) = sentence_around(words, piece.end)
      if end - start <= limit or piece.has_mark_after {
        // That's the last resort.
        expect piece.speech == 0 and start == 0
        expect end > limit or not fits_alone(end, panel, passages, pins, size)
      }
    }

    rest[0] = Passage { ..rest[0], words: words[piece.end..], is_continued: is_inside }
    if piece.end == words.size { _ = rest.remove(0) }
  }

  for Pin { speech, center } in pins {
    first = layout.pieces.find_where(piece => piece.speech == speech) else continue
    expect layout.balloons[first].outline.oval.center == center
  }

  expect layout.deferred == rest
  if layout.pieces.is_empty() and not passages.is_empty() {
    expect not fits_alone(1, panel, passages, pins, size)
  }

  layout
}

// Whether this many of the dialogue's words, with their marks, are placed as one unbroken speech.
pub fn fits_alone(
  count: Size,
  panel: Panel,
  passages: [Passage],
  pins: [Pin] = [],
  size: Int = 9,
) -> Bool {
  Passage { words, is_continued, .. } = passages[0]
  has_mark_after = count < words.size and not words[count - 1].ends_sentence
  piece = Piece { speech: 0, start: 0, end: count, has_mark_before: is_continued, has_mark_after }
  own_pins = pins.filter(pin => pin.speech == 0)
  lay_out_pinned(panel, [as_speech(piece, passages, size)], lettering_of(size), own_pins).deferred
    .is_empty()
}

// Where the sentence that has `words[at]` starts and ends.
fn sentence_around(words: [PassageWord], at: Size) -> (Int, Int) {
  var start = at, end = at + 1
  while start > 0 and not words[start - 1].ends_sentence { start -= 1 }
  while end < words.size and not words[end - 1].ends_sentence { end += 1 }
  (start, end)
}

pub fn as_speech(piece: Piece, passages: [Passage], size: Int = 9) -> Speech {
  passage = passages[piece.speech]
  words = List.filled_by(piece.end - piece.start, i => {
    before = if piece.has_mark_before and i == 0 { "..." } else { "" }
    after = if piece.has_mark_after and piece.start + i == piece.end - 1 { "..." } else { "" }
    word = passage.words[piece.start + i]
    Word {
      text: "{before}{word.text}{after}",
      width: word.width + size * (before.size + after.size),
    }
  })

  Speech { speaker: passage.speaker, words }
}
