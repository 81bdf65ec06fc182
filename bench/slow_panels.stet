// Panels in which a chain can go a long way without finding a tail. Each has a limit on its CPU
// time, of about three times what README.md promises, so that a slower machine still passes.
import balloons {
  Breaking, Lettering, Oval, Panel, Passage, PassageWord, Pin, Point, Rect, Region, Word, WordLimit,
  lay_out_broken_pinned,
}
import tasks

const lettering = Lettering { line_height: 18, space_width: 9, padding: 4, gap: 6 }

const plan =
  "Listen to me. We have ten minutes. The guards change at midnight. I am not going back. "

const retort = "That is the worst plan I have ever heard, and I have heard all of yours. "

fn says(speaker: Size, text: Str) -> Passage {
  words = text.words().map(word => {
    PassageWord { text: word, width: 9 * word.size, ends_sentence: word.ends_with(".") }
  })

  Passage { speaker, words }
}

fn oval(x: Int, y: Int, radius_x: Int, radius_y: Int) -> Region {
  :oval(Oval { center: Point(x, y), radius_x, radius_y })
}

fn with_faces(right: Int, bottom: Int, mouths: [Point]) -> Panel {
  Panel {
    frame: Rect { left: 0, top: 0, right, bottom },
    mouths,
    keep_clear: mouths.map(mouth => oval(mouth.x, mouth.y - 20, 40, 50)),
    direction: :left_to_right,
  }
}

data Case {
  name: Text,
  panel: Panel,
  passages: List<Passage>,
  word_limit: WordLimit = 25,
  pins: List<Pin> = [],
  least_words: Size,
  time_limit: Duration,
}

fn Case.passes(self) -> Bool {
  breaking = Breaking { word_limit: @word_limit, mark: Word { text: "...", width: 27 } }
  count = tasks.isolated(limits: tasks.Limits { cpu: :total(@time_limit) }, () => {
    layout = lay_out_broken_pinned(@panel, @passages, lettering, breaking, @pins)
    layout.pieces.sum(piece => piece.end - piece.start)
  }) catch tasks.StopReport(_) {
    Console.print("{@name}: stopped after {@time_limit}")
    return false
  }

  if count < @least_words { Console.print("{@name}: only {count} words were placed") }
  count >= @least_words
}

fn long_reply(pin: Point, least_words: Size) -> Case {
  Case {
    name: "a long reply at {pin}",
    panel: with_faces(520, 400, [Point(150, 260), Point(400, 260)]),
    passages: [says(1, "Huh?"), says(0, retort.repeat(3))],
    word_limit: 12,
    pins: [Pin { speech: 1, center: pin }],
    least_words,
    time_limit: 3s,
  }
}

// From many pins, the first speaker's tail is between the reply and its own speaker.
fn cut_off_reply(pin: Point) -> Case {
  panel = with_faces(640, 460, [Point(162, 420), Point(480, 251)])
  Case {
    name: "a cut-off reply at {pin}",
    panel: Panel { ..panel, direction: :right_to_left },
    passages: [says(0, "Huh?"), says(1, retort)],
    word_limit: 8,
    pins: [Pin { speech: 1, center: pin }],
    least_words: 1,
    time_limit: 3s,
  }
}

// Five rows of 20, each with a face of their own.
fn crowd() -> Panel {
  mouths = List.filled_by(100, i => Point(30 + 60 * (i % 20), 520 + 45 * (i / 20)))
  keep_clear = mouths.map(mouth => oval(mouth.x, mouth.y - 8, 16, 20))
  Panel { ..with_faces(1280, 720, mouths), keep_clear }
}

fn in_crowd(speaker: Size, repeats: Size, least_words: Size = 0) -> Case {
  Case {
    name: "the plan {repeats} times, from speaker {speaker} of a crowd",
    panel: crowd(),
    passages: [says(speaker, plan.repeat(repeats))],
    least_words,
    time_limit: 10s,
  }
}

// Every tail of the second speaker's would end beside one of the others.
fn behind_a_wall() -> Case {
  mouths = [Point(400, 400), Point(400, 580), Point(200, 400), Point(600, 400)]
  wall = Rect { left: 0, top: 370, right: 800, bottom: 600 }
  Case {
    name: "a speaker behind a wall",
    panel: Panel { ..with_faces(800, 600, mouths), keep_clear: [:rect(wall)] },
    passages: [says(1, plan.repeat(100)), says(0, "Fine.")],
    word_limit: Int.max_value(),
    least_words: 0,
    time_limit: 10s,
  }
}

// Ten balloons can't be read before the first pin, so all twenty pins are deferred.
fn many_deferred_pins() -> Case {
  Case {
    name: "a chain with many deferred pins",
    panel: Panel { ..with_faces(520, 400, [Point(260, 390)]), keep_clear: [] },
    passages: List.filled(30, says(0, "and so on")),
    pins: List.filled_by(20, i => Pin {
      speech: 10 + i,
      center: Point(60 + i % 5 * 100, 40 + i / 5 * 80),
    }),
    least_words: 30,
    time_limit: 10s,
  }
}

fn main() -> u8 {
  var cases: List<Case> = [long_reply(Point(380, 90), 33), cut_off_reply(Point(50, 130))]

  // An artist may drag a pin anywhere.
  for y in [50, 130, 330] {
    for x in 120..=470 by 70 {
      cases.extend([long_reply(Point(x, y), 1), cut_off_reply(Point(x, y))])
    }
  }

  cases.extend([in_crowd(50, 1), in_crowd(50, 12), in_crowd(10, 12, least_words: 204)])

  // The speech may be anyone's and of any length, and may be a reply or have a pin.
  for speaker in [40, 47, 53, 72, 95] {
    long = in_crowd(speaker, 1000)
    reply = Case {
      ..long,
      name: "{long.name}, as a reply",
      passages: [says(10, "Huh?")] + long.passages,
      least_words: 1,
    }

    pinned = Case {
      ..long,
      name: "{long.name}, pinned",
      word_limit: 8,
      pins: [Pin { speech: 0, center: Point(200, 60) }],
    }

    cases.extend([long, reply, pinned])
  }

  cases.extend([behind_a_wall(), many_deferred_pins()])
  if cases.count(case => not case.passes()) == 0 { 0 } else { 1 }
}
