// Random inputs that several files of tests share. Some tests keep seeds that once failed, so a
// change to what's drawn, or to its order, would lose those cases.
import balloons { Direction, Lettering, Panel, Passage, Point, WordLimit }
import random
import ./samples { oval, panel_of, rect, says }

pub fn random_passage(edit rng: random.Rng, speaker: Size) -> Passage {
  (longest_word, sentence_size) = (rng.between(3, 14), rng.between(1, 14))
  words = List.filled_by(rng.between(1, 16), _ => {
    "a".repeat(rng.between(1, longest_word)) + if rng.below(sentence_size) == 0 { "." } else { "" }
  })

  says(speaker, words.join(" "), rng.chance(0.3))
}

// A character is as wide as a space.
pub data Scene {
  panel: Panel,
  passages: List<Passage>,
  lettering: Lettering,
  limit: WordLimit = 25,
}

const lines: List<Text> = ["No.", "I", "Fine.", "I know.", "Go. Run!", "Midnight, I say."]

// It's drawn on a coarse grid, whose squares are `unit` wide. Some mouths are off the panel.
pub fn any_scene(edit rng: random.Rng, unit: Int) -> Scene {
  (right, bottom) = (rng.between(12, 30) * unit, rng.between(8, 24) * unit)
  mouths = List.filled_by(rng.between(1, 3), _ => {
    Point(rng.between(-3 * unit, right), rng.between(-3 * unit, bottom))
  })

  var regions = mouths.map(mouth => {
    oval(mouth.x, mouth.y - rng.below(2 * unit), rng.between(1, 4 * unit), rng.between(1, 4 * unit))
  })

  for _ in 0..rng.below(3) {
    (x, y) = (rng.below(right), rng.below(bottom))
    regions.push(rect(x, y, x + rng.below(6 * unit), y + rng.below(16 * unit)))
  }

  Scene {
    panel: Panel {
      ..panel_of(right, bottom, mouths, regions),
      direction: Direction.all[rng.below(2)],
    },
    passages: [says(0, lines[rng.below(lines.size)], rng.chance(0.1), unit)],
    lettering: Lettering {
      line_height: rng.between(unit, 3 * unit),
      space_width: unit,
      padding: rng.between(0, unit),
      gap: rng.between(0, unit),
    },
    limit: [1, 2, 25][rng.below(3)],
  }
}

// A length that's enough, where one less isn't.
pub fn just_enough(plenty: Int, is_enough: fn(Int) -> Bool) -> Int {
  var too_little = 0, enough = plenty
  while enough - too_little > 1 {
    middle = (too_little + enough) / 2
    if is_enough(middle) { enough = middle } else { too_little = middle }
  }

  enough
}
