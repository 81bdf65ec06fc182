import random
import ./geometry { Point }
import ./samples { frame, measured, panel_with, says }

fn outlines_for(panel: Panel, speeches: [Speech]) -> List<Outline> {
  best_draft(panel, speeches, samples.lettering).outlines
}

const pair = panel_with([Point(200, 550), Point(600, 550)])

test "a lone balloon sits just above its speaker" {
  oval = outlines_for(pair, [says(1, "where have you been")])[0].oval
  expect oval.center.x == 600 and 380 <= oval.bottom() < 460
}

test "a balloon moves up to leave room for a reply" {
  panel = Panel { ..pair, keep_clear: [:rect(Rect { ..frame, top: 260 })] }
  question = says(1, "where have you been")
  alone = outlines_for(panel, [question])
  answered = outlines_for(panel, [question, says(0, "I was out walking the dog by the river")])
  expect answered.size == 2
  expect answered[0].oval.top() < alone[0].oval.top() - 40
}

test "one speaker's consecutive balloons are joined, and share a tail" {
  chain = outlines_for(pair, [says(0, "well now"), says(0, "let me think"), says(0, "no")])
  expect chain.map(outline => outline.neck is not none) == [false, true, true]
  expect chain.count(outline => outline.tail is not none) == 1
}

test "a balloon finds a slot that it only just fits" {
  width = 2 * wrappings(measured("squeeze"), samples.lettering, frame)[0].radius_x
  walls = [Rect { ..frame, right: 333 }, Rect { ..frame, left: 333 + 7 + width + 7 }]
  panel = Panel { ..pair, mouths: [Point(380, 550)], keep_clear: walls.map(wall => :rect(wall)) }
  expect outlines_for(panel, [says(0, "squeeze")]).size == 1
}

// Tries every shape at every second unit.
fn has_room_somewhere(panel: Panel, speech: Speech) -> Bool {
  room = panel.frame.inset(samples.lettering.gap) else return false
  survey = Survey(panel, room, 0, samples.lettering, :relaxed)
  for shape in wrappings(speech.words, samples.lettering, room) {
    for y in room.top..room.bottom by 2 {
      for x in room.left..room.right by 2 {
        if survey.spot_at(shape, x, y)?.tail is not none { return true }
      }
    }
  }

  false
}

test "in these cluttered panels, a speech isn't deferred if there's room for it anywhere" {
  set_time_limit(120s)
  var rng = random.new(1), placed = 0, missed = 0
  for _ in 0..200 {
    clutter = List.filled_by(5, _ => Point(rng.below(300), rng.below(220)))
    panel = Panel {
      ..panel_with(clutter),
      frame: Rect { ..frame, right: 300, bottom: 220 },
      mouths: [clutter[0]],
    }

    speech = says(0, "is there room for me")
    if not outlines_for(panel, [speech]).is_empty() {
      placed += 1
    } else if has_room_somewhere(panel, speech) {
      missed += 1
    }
  }

  expect missed == 0 and 100 < placed < 150  // Both outcomes are common.
}
