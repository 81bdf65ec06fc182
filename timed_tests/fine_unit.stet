// Panels that are drawn in pixels and measured in finer units, which mustn't make them slow.
import balloons { Point }
import random
import /test/helpers/samples { face, panel_of, question, rect }
import ./case { Case, crowd }

// What README.md promises for a cramped panel.
const time_limit = 500ms

fn known_cases() -> List<Case> {
  strip = Case {
    name: "a strip",
    panel: panel_of(
      500,
      160,
      [Point(167, 99), Point(375, 97)],
      [face(167, 79), face(375, 77), rect(117, 129, 217, 160), rect(325, 127, 425, 160)],
    ),
    size: 15,
    lines: [(1, question), (0, "Run!")],
    time_limit,
  }

  one_word = Case {
    ..strip,
    name: "one word in a strip",
    lines: [(1, "Where...")],
    is_broken: false,
  }

  close_up = Case {
    name: "a close-up",
    panel: panel_of(320, 220, [Point(66, 131), Point(233, 145)], [face(66, 111), face(233, 125)]),
    size: 22,
    lines: [(0, question)],
    time_limit,
  }

  tall = Case {
    name: "a word that needs a tall balloon",
    panel: panel_of(240, 200, [Point(200, 100)], [rect(160, 0, 240, 200)]),
    lines: [(0, "Unbelievable!")],
    least_words: 1,
    time_limit,
  }

  carried_over = Case {
    name: "a word that's carried over",
    panel: panel_of(
      460,
      220,
      [Point(130, 60), Point(290, 130)],
      [face(130, 40), face(290, 110), rect(240, 160, 340, 220)],
    ),
    size: 15,
    lines: [(1, "midnight.")],
    is_continued: true,
    least_words: 1,
    time_limit,
  }

  lane = Case {
    name: "a lane that's too narrow for the first word",
    panel: panel_of(527, 680, [Point(295, 396)], [rect(0, 0, 37, 680), rect(154, 0, 527, 680)]),
    lines: [(0, "Unbelievable, were you last night? Go on.")],
    time_limit,
  }

  [strip, one_word, close_up, tall, carried_over, lane]
}

const sayings: List<Text> = [question, "Unbelievable!", "midnight.", "Unbelievable, I say. Go."]

// About half of these have no room for their first word.
fn cramped(seed: Size) -> Case {
  var rng = random.new(u64(seed))
  (right, bottom) = (rng.between(200, 560), rng.between(120, 320))
  mouths = List.filled_by(rng.between(1, 4), _ => {
    Point(rng.between(-30, right + 30), rng.between(30, bottom + 20))
  })

  var keep_clear = mouths.map(mouth => face(mouth.x, mouth.y - 20))
  for _ in 0..rng.below(3) {
    (x, y) = (rng.below(right), rng.below(bottom))
    keep_clear.push(rect(x, y, x + rng.below(100), y + rng.below(200)))
  }

  Case {
    name: "cramped panel {seed}",
    panel: panel_of(right, bottom, mouths, keep_clear),
    size: rng.between(9, 26),
    lines: [(0, sayings[rng.below(sayings.size)])],
    is_continued: rng.chance(0.2),
    is_broken: rng.chance(0.7),
    time_limit,
  }
}

// These speakers can get no tail.
fn in_crowd(speaker: Size) -> Case {
  Case {
    name: "speaker {speaker} of a crowd",
    panel: crowd(),
    lines: [(speaker, "Listen to me. We have ten minutes. ".repeat(10))],
    time_limit: 1s,
  }
}

fn main() -> u8 {
  var failures = 0
  for case in known_cases() + List.filled_by(300, cramped) + [40, 50, 58, 78, 98].map(in_crowd) {
    failures += [1, 2, 3, 64, 700].count(unit => not case.passes(unit))
  }

  if failures == 0 { 0 } else { 1 }
}
