// One more line doesn't lose what was placed before it.
import balloons { Passage, Piece, Point, Speech }
import ./breaking { face, panel_of, word_counts }
import ./first_word { rect }
import ./pins { pin, pinned, question, room }
import ./proofreader { as_speech, proofread, says }

fn unbroken(passages: [Passage]) -> List<Speech> {
  List.filled_by(passages.size, speech => {
    as_speech(Piece { speech, start: 0, end: passages[speech].words.size }, passages)
  })
}

test "a pinned question stays when its speaker adds a word" {
  layout = proofread(room, [says(0, question), says(0, "Fine.")], 25, [pin(0, 160, 320)])
  expect layout.deferred.is_empty()
}

test "a question isn't cut short by the sentence after it" {
  regions = [face(70, 210), face(290, 110), rect(240, 160, 340, 260)]
  panel = panel_of(640, 260, [Point(70, 230), Point(290, 130)], regions)
  layout = proofread(panel, [says(0, "{question} Fine.", size: 22)], size: 22)
  expect word_counts(layout).sum() >= 5
  expect not layout.pieces.any(piece => piece.has_mark_after)
  expect not layout.deferred.any(passage => passage.is_continued)
}

test "a pinned reply stays when its speaker adds a word, with or without breaking" {
  (passages, pins) = ([says(1, question), says(0, "Out."), says(0, "Fine.")], [pin(1, 400, 150)])
  expect pinned(room, unbroken(passages), pins).deferred.is_empty()
  expect proofread(room, passages, 25, pins).deferred.is_empty()
}

test "so does one that follows a chain" {
  passages = [says(1, "No."), says(1, question), says(0, question), says(0, "Fine.")]
  expect pinned(room, unbroken(passages), [pin(2, 380, 110)]).balloons.size >= 3
}
