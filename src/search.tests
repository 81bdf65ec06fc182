import random
import /test/helpers/samples {
  large_frame, large_lettering, large_panel, large_speech, large_words, oval_at,
}
import ./connectors { Target, is_barred, is_walled_off, neck_between }
import ./geometry { Point }
import ./outline { Outline }
import ./pin { no_pins }
import ./rules { extended }
import ./scene { Direction, Speech }

fn outlines_for(panel: Panel, speeches: [Speech]) -> List<Outline> {
  pinned_at = no_pins(speeches.size)
  best_draft(WholeJob { panel, speeches, pinned_at, lettering: large_lettering }).outlines
}

const pair = large_panel([Point(200, 550), Point(600, 550)])

test "a lone balloon sits just above its speaker" {
  oval = outlines_for(pair, [large_speech(1, "where have you been")])[0].oval
  expect oval.center.x == 600 and 380 <= oval.bottom() < 460
}

test "a balloon moves up to leave room for a reply" {
  panel = Panel { ..pair, keep_clear: [:rect(Rect { ..large_frame, top: 260 })] }
  question = large_speech(1, "where have you been")
  alone = outlines_for(panel, [question])
  answered =
    outlines_for(panel, [question, large_speech(0, "I was out walking the dog by the river")])
  expect answered.size == 2
  expect answered[0].oval.top() < alone[0].oval.top() - 40
}

test "one speaker's consecutive balloons are joined, and share a tail" {
  chain = outlines_for(pair, [
    large_speech(0, "well now"),
    large_speech(0, "let me think"),
    large_speech(0, "no"),
  ])
  expect chain.map(outline => outline.neck is not none) == [false, true, true]
  expect chain.count(outline => outline.tail is not none) == 1
}

test "a balloon finds a slot that it only just fits" {
  width = 2 * wrappings(large_words("squeeze"), large_lettering, large_frame)[0].radius_x
  walls = [Rect { ..large_frame, right: 333 }, Rect { ..large_frame, left: 333 + 7 + width + 7 }]
  panel = Panel { ..pair, mouths: [Point(380, 550)], keep_clear: walls.map(wall => :rect(wall)) }
  expect outlines_for(panel, [large_speech(0, "squeeze")]).size == 1
}

// Tries every shape at every second unit.
fn has_room_somewhere(panel: Panel, speech: Speech) -> Bool {
  room = panel.frame.inset(large_lettering.gap) else return false
  survey = Survey(panel, room, 0, large_lettering, :relaxed)
  for shape in wrappings(speech.words, large_lettering, room, :every_height) {
    for y in room.top..room.bottom by 2 {
      for x in room.left..room.right by 2 {
        if survey.spot_at(shape, x, y)?.tail is not none { return true }
      }
    }
  }

  false
}

test "in these cluttered panels, a speech isn't deferred if there's room for it anywhere" {
  set_time_limit(120s)
  var rng = random.new(1), placed = 0, missed = 0
  for _ in 0..200 {
    clutter = List.filled_by(5, _ => Point(rng.below(300), rng.below(220)))
    panel = Panel {
      ..large_panel(clutter),
      frame: Rect { ..large_frame, right: 300, bottom: 220 },
      mouths: [clutter[0]],
    }

    speech = large_speech(0, "is there room for me")
    if not outlines_for(panel, [speech]).is_empty() {
      placed += 1
    } else if has_room_somewhere(panel, speech) {
      missed += 1
    }
  }

  expect missed == 0 and 100 < placed < 150  // Both outcomes are common.
}

// The speech's best shape at each point of a plain lattice, with a tail if it can have one.
fn lattice_for(panel: Panel, speech: Speech) -> List<Outline> {
  room = panel.frame.inset(large_lettering.gap) else return []
  shape = wrappings(speech.words, large_lettering, room)[0]
  target = Target(panel, speech.speaker, large_lettering.line_height)
  var outlines = List<Outline>()
  for y in room.top + shape.radius_y..=room.bottom - shape.radius_y by 25 {
    for x in room.left + shape.radius_x..=room.right - shape.radius_x by 25 {
      oval = oval_at(x, y, shape.radius_x, shape.radius_y)
      bare = Outline { speaker: speech.speaker, oval, tail: none, neck: none }
      outlines.push(bare)
      if target.aim_from(oval) is some(aim) { outlines.push(Outline { ..bare, tail: aim.tail }) }
    }
  }

  outlines
}

// Whether any choice of one outline from each lattice can follow those that are placed.
fn can_finish(placed: [Outline], lattices: [List<Outline>], panel: Panel) -> Bool {
  choices = lattices.first() else return have_good_tails(placed, panel)
  choices.any(next => {
    extended(placed, next, panel, large_lettering.gap) is some(longer)
      and can_finish(longer, lattices[1..], panel)
  })
}

test "in these small panels, trying every combination on a lattice places no more speeches" {
  set_time_limit(120s)
  var rng = random.new(2), overflowing = 0, missed = List<Int>()
  for scene in 0..300 {
    mouths = List.filled_by(2, _ => Point(rng.below(320), rng.between(180, 260)))
    panel = Panel {
      ..large_panel(mouths, Direction.all[scene % 2]),
      frame: Rect { ..large_frame, right: 320, bottom: 240 },
    }

    speeches = List.filled_by(4, _ => large_speech(rng.below(2), "word ".repeat(rng.between(1, 5))))
    count = outlines_for(panel, speeches).size
    if count == speeches.size { continue }
    overflowing += 1
    lattices = speeches[..count + 1].map(speech => lattice_for(panel, speech))
    if can_finish([], lattices, panel) { missed.push(scene) }
  }

  expect missed.is_empty() and 100 < overflowing < 200  // Both outcomes are common.
}

test "no balloon that's walled off, or whose tail is barred, could have been joined on" (
  seed: u64,
) {
  set_time_limit(120s)
  var rng = random.new(seed)
  panel = large_panel(List.filled_by(2, _ => Point(rng.below(800), rng.between(200, 600))))
  speeches = List.filled_by(3, _ => large_speech(rng.below(2), "word ".repeat(rng.between(1, 5))))
  placed = outlines_for(panel, speeches)
  last = placed.last() else return
  for next in lattice_for(panel, large_speech(last.speaker, "word")) {
    has_barred_tail = next.tail is some(tail) and is_barred(tail, placed)
    if not has_barred_tail and not is_walled_off(next.oval.center, placed, panel) { continue }
    neck = neck_between(last.oval, next.oval, large_lettering.line_height)
    expect extended(placed, Outline { ..next, neck }, panel, 0, drops_tail: true) is none
  }
}
