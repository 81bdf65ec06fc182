// Panels that are drawn in pixels and measured in finer units, which mustn't make them slow.
import balloons {
  Breaking, Lettering, Oval, Panel, Passage, PassageWord, Point, Rect, Region, Speech, Word,
  lay_out, lay_out_broken,
}
import random
import tasks

// This is all in pixels. `size` is the width of a character.
data Case {
  name: Text,
  frame: Rect,
  mouths: List<Point>,
  keep_clear: List<Region>,
  size: Int,
  lines: List<(Size, Text)>,  // Each has its speaker.
  is_continued: Bool = false,
  is_broken: Bool = true,
  must_fit: Bool = false,
  time_limit: Duration = 500ms,
}

fn box(left: Int, top: Int, right: Int, bottom: Int) -> Rect { Rect { left, top, right, bottom } }

fn face(x: Int, y: Int) -> Region {
  :oval(Oval { center: Point(x, y), radius_x: 40, radius_y: 50 })
}

fn scaled_point(point: Point, unit: Int) -> Point { Point(point.x * unit, point.y * unit) }

fn scaled_rect(rect: Rect, unit: Int) -> Rect {
  box(rect.left * unit, rect.top * unit, rect.right * unit, rect.bottom * unit)
}

fn scaled_region(region: Region, unit: Int) -> Region {
  match region {
    :rect(rect) => :rect(scaled_rect(rect, unit))
    :oval(oval) => :oval(Oval {
      center: scaled_point(oval.center, unit),
      radius_x: oval.radius_x * unit,
      radius_y: oval.radius_y * unit,
    })
  }
}

// `unit` is how many there are to a pixel.
fn Case.fits(self, unit: Int) -> Bool {
  panel = Panel {
    frame: scaled_rect(@frame, unit),
    mouths: @mouths.map(mouth => scaled_point(mouth, unit)),
    keep_clear: @keep_clear.map(region => scaled_region(region, unit)),
    direction: :left_to_right,
  }

  size = @size * unit
  lettering = Lettering {
    line_height: 2 * size,
    space_width: size,
    padding: 4 * unit,
    gap: 6 * unit,
  }

  passages = @lines.map(((speaker, text)) => Passage {
    speaker,
    words: text.words().map(word => PassageWord {
      text: word,
      width: size * word.size,
      ends_sentence: word[word.size - 1] is '.' | '?' | '!',
    }),
    is_continued: @is_continued,
  })

  if @is_broken {
    breaking = Breaking { word_limit: 25, mark: Word { text: "...", width: 3 * size } }
    return lay_out_broken(panel, passages, lettering, breaking).deferred.is_empty()
  }

  speeches = passages.map(passage => Speech {
    speaker: passage.speaker,
    words: passage.words.map(word => Word { text: word.text, width: word.width }),
  })

  lay_out(panel, speeches, lettering).deferred.is_empty()
}

fn Case.passes(self, unit: Int) -> Bool {
  limits = tasks.Limits { cpu: :total(@time_limit) }
  fits = tasks.isolated(limits: limits, () => @fits(unit)) catch tasks.StopReport(_) {
    Console.print("{@name}, times {unit}: stopped after {@time_limit}")
    return false
  }

  if @must_fit and not fits {
    Console.print("{@name}, times {unit}: something was deferred")
  }

  fits or not @must_fit
}

const question = "Where were you last night?"

fn known_cases() -> List<Case> {
  strip = Case {
    name: "a strip",
    frame: box(0, 0, 500, 160),
    mouths: [Point(167, 99), Point(375, 97)],
    keep_clear: [
      face(167, 79),
      face(375, 77),
      :rect(box(117, 129, 217, 160)),
      :rect(box(325, 127, 425, 160)),
    ],
    size: 15,
    lines: [(1, question), (0, "Run!")],
  }

  one_word = Case {
    ..strip,
    name: "one word in a strip",
    lines: [(1, "Where...")],
    is_broken: false,
  }

  close_up = Case {
    name: "a close-up",
    frame: box(0, 0, 320, 220),
    mouths: [Point(66, 131), Point(233, 145)],
    keep_clear: [face(66, 111), face(233, 125)],
    size: 22,
    lines: [(0, question)],
  }

  tall = Case {
    name: "a word that needs a tall balloon",
    frame: box(0, 0, 240, 200),
    mouths: [Point(200, 100)],
    keep_clear: [:rect(box(160, 0, 240, 200))],
    size: 9,
    lines: [(0, "Unbelievable!")],
    must_fit: true,
  }

  carried_over = Case {
    name: "a word that's carried over",
    frame: box(0, 0, 460, 220),
    mouths: [Point(130, 60), Point(290, 130)],
    keep_clear: [face(130, 40), face(290, 110), :rect(box(240, 160, 340, 220))],
    size: 15,
    lines: [(1, "midnight.")],
    is_continued: true,
    must_fit: true,
  }

  lane = Case {
    name: "a lane that's too narrow for the first word",
    frame: box(0, 0, 527, 680),
    mouths: [Point(295, 396)],
    keep_clear: [:rect(box(0, 0, 37, 680)), :rect(box(154, 0, 527, 680))],
    size: 9,
    lines: [(0, "Unbelievable, were you last night? Go on.")],
  }

  [strip, one_word, close_up, tall, carried_over, lane]
}

const sayings: List<Text> = [question, "Unbelievable!", "midnight.", "Unbelievable, I say. Go."]

// About half of these have no room for their first word.
fn cramped(seed: Size) -> Case {
  var rng = random.new(u64(seed))
  (right, bottom) = (rng.between(200, 560), rng.between(120, 320))
  mouths = List.filled_by(rng.between(1, 4), _ => {
    Point(rng.between(-30, right + 30), rng.between(30, bottom + 20))
  })

  var keep_clear = mouths.map(mouth => face(mouth.x, mouth.y - 20))
  for _ in 0..rng.below(3) {
    (x, y) = (rng.below(right), rng.below(bottom))
    keep_clear.push(:rect(box(x, y, x + rng.below(100), y + rng.below(200))))
  }

  Case {
    name: "cramped panel {seed}",
    frame: box(0, 0, right, bottom),
    mouths,
    keep_clear,
    size: rng.between(9, 26),
    lines: [(0, sayings[rng.below(sayings.size)])],
    is_continued: rng.chance(0.2),
    is_broken: rng.chance(0.7),
  }
}

// Five rows of 20, each with a face of their own. These speakers can get no tail.
fn in_crowd(speaker: Size) -> Case {
  mouths = List.filled_by(100, i => Point(30 + 60 * (i % 20), 520 + 45 * (i / 20)))
  Case {
    name: "speaker {speaker} of a crowd",
    frame: box(0, 0, 1280, 720),
    mouths,
    keep_clear: mouths.map(mouth => {
      Region.oval(Oval { center: Point(mouth.x, mouth.y - 8), radius_x: 16, radius_y: 20 })
    }),
    size: 9,
    lines: [(speaker, "Listen to me. We have ten minutes. ".repeat(10))],
    time_limit: 1s,
  }
}

fn main() -> u8 {
  var failures = 0
  for case in known_cases() + List.filled_by(300, cramped) + [40, 50, 58, 78, 98].map(in_crowd) {
    failures += [1, 2, 3, 64, 700].count(unit => not case.passes(unit))
  }

  if failures == 0 { 0 } else { 1 }
}
