// Panels that have room for their first word, but only just.
import balloons { Direction, Panel, Passage, Piece, Pin, Point, lay_out }
import random
import ./helpers/layouts { texts }
import ./helpers/proofreader { as_speech, fits_alone, proofread }
import ./helpers/samples { face, lettering, panel_of, rect, says }

test "a word that only fits in a tall balloon is placed, with or without breaking" {
  panel = panel_of(240, 200, [Point(200, 100)], [rect(160, 0, 240, 200)])
  passages = [says(0, "Unbelievable!")]
  whole = as_speech(Piece { speech: 0, start: 0, end: 1 }, passages)
  expect lay_out(panel, [whole], lettering).deferred.is_empty()
  expect proofread(panel, passages).deferred.is_empty()
}

test "a last word that's carried over is placed in the same panel" {
  regions = [face(130, 40), face(290, 110), rect(240, 160, 340, 220)]
  panel = panel_of(460, 220, [Point(130, 60), Point(290, 130)], regions)
  first = proofread(panel, [says(1, "The guards change at midnight.", size: 15)], size: 15)
  expect proofread(panel, first.deferred, size: 15).deferred.is_empty()

  rest = says(1, "midnight.", is_continued: true, size: 15)
  expect texts(proofread(panel, [rest], size: 15)) == ["...midnight."]
}

// It's so small that a long word often has no place.
fn cramped_panel(edit rng: random.Rng) -> Panel {
  (right, bottom) = (rng.between(180, 300), rng.between(130, 220))
  mouths = List.filled_by(rng.between(1, 2), _ => Point(rng.below(right + 20), rng.below(bottom)))
  var regions = mouths.map(mouth => face(mouth.x, mouth.y - 20))
  if rng.chance(0.7) {
    regions.push(rect(right - rng.between(40, 80), rng.below(60), right, bottom))
  }

  Panel { ..panel_of(right, bottom, mouths, regions), direction: Direction.all[rng.below(2)] }
}

// A point of a lattice that the first word, with its marks, is placed on if it's pinned there.
fn pin_for_first_word(panel: Panel, passages: [Passage], step: Int) -> Point? {
  for y in 0..panel.frame.bottom by step {
    for x in 0..panel.frame.right by step {
      center = Point(x, y)
      if fits_alone(1, panel, passages, [Pin { speech: 0, center }]) { return center }
    }
  }

  none
}

// Returns whether the panel stayed empty.
fn try_cramped_scene(seed: u64) -> Bool {
  var rng = random.new(seed)
  panel = cramped_panel(edit rng)
  word = "a".repeat(panel.frame.right / rng.between(12, 20))
  passages = [
    says(0, if rng.chance(0.5) { word } else { "{word} and so on. Yes." }, rng.chance(0.3)),
    says(rng.below(panel.mouths.size), "Fine."),
  ]

  is_empty = proofread(panel, passages, rng.between(1, 5)).balloons.is_empty()
  if passages[0].words.size == 1 { expect is_empty == not fits_alone(1, panel, passages) }
  if is_empty {
    expect pin_for_first_word(panel, passages, rng.between(5, 9)) is none
  }

  is_empty
}

test "a panel only stays empty if no pin could place its first word" (seed: u64) {
  set_time_limit(120s)
  _ = try_cramped_scene(seed)
}

test "none of 100 fixed cramped panels stays empty if a pin could place its first word" {
  set_time_limit(120s)
  var empty = 0
  for seed in 0..100 {
    if try_cramped_scene(u64(seed)) { empty += 1 }
  }

  expect 20 < empty < 80  // Both outcomes are common.
}
