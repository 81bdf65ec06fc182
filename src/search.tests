import ./geometry { Point }
import ./samples { frame, measured, panel_with, says }

fn outlines_for(panel: Panel, speeches: [Speech]) -> List<Outline> {
  best_draft(panel, speeches, samples.lettering).outlines
}

const pair = panel_with([Point(200, 550), Point(600, 550)])

test "a lone balloon sits just above its speaker" {
  oval = outlines_for(pair, [says(1, "where have you been")])[0].oval
  expect oval.center.x == 600 and 380 <= oval.bottom() < 460
}

test "a balloon moves up to leave room for a reply" {
  panel = Panel { ..pair, keep_clear: [:rect(Rect { ..frame, top: 260 })] }
  question = says(1, "where have you been")
  alone = outlines_for(panel, [question])
  answered = outlines_for(panel, [question, says(0, "I was out walking the dog by the river")])
  expect answered.size == 2
  expect answered[0].oval.top() < alone[0].oval.top() - 40
}

test "one speaker's consecutive balloons are joined, and share a tail" {
  chain = outlines_for(pair, [says(0, "well now"), says(0, "let me think"), says(0, "no")])
  expect chain.map(outline => outline.neck is not none) == [false, true, true]
  expect chain.count(outline => outline.tail is not none) == 1
}

test "a balloon finds a slot that it only just fits" {
  width = 2 * wrappings(measured("squeeze"), samples.lettering, frame)[0].radius_x
  walls = [Rect { ..frame, right: 333 }, Rect { ..frame, left: 333 + 7 + width + 7 }]
  panel = Panel { ..pair, mouths: [Point(380, 550)], keep_clear: walls.map(wall => :rect(wall)) }
  expect outlines_for(panel, [says(0, "squeeze")]).size == 1
}
