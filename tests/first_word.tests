// Panels that have room for their first word, but only just.
import balloons { Panel, Piece, Point, Rect, Region, lay_out }
import ./breaking { face, panel_of, texts }
import ./proofreader { as_speech, lettering, proofread, says }

pub fn rect(left: Int, top: Int, right: Int, bottom: Int) -> Region {
  :rect(Rect { left, top, right, bottom })
}

test "a word that only fits in a tall balloon is placed, with or without breaking" {
  panel = panel_of(240, 200, [Point(200, 100)], [rect(160, 0, 240, 200)])
  passages = [says(0, "Unbelievable!")]
  whole = as_speech(Piece { speech: 0, start: 0, end: 1 }, passages)
  expect lay_out(panel, [whole], lettering).deferred.is_empty()
  expect proofread(panel, passages).deferred.is_empty()
}

test "a last word that's carried over is placed in the same panel" {
  regions = [face(130, 40), face(290, 110), rect(240, 160, 340, 220)]
  panel = panel_of(460, 220, [Point(130, 60), Point(290, 130)], regions)
  first = proofread(panel, [says(1, "The guards change at midnight.", size: 15)], size: 15)
  expect proofread(panel, first.deferred, size: 15).deferred.is_empty()

  rest = says(1, "midnight.", is_continued: true, size: 15)
  expect texts(proofread(panel, [rest], size: 15)) == ["...midnight."]
}
