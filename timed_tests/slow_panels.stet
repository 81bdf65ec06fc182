// Panels in which a chain can go a long way without finding a tail. Each has a limit on its CPU
// time, of about three times what README.md promises, so that a slower machine still passes.
import balloons { Panel, Pin, Point }
import /test/helpers/samples { face, panel_of, plan, rect, retort, room }
import ./case { Case, crowd }

fn long_reply(pin: Point, least_words: Size) -> Case {
  Case {
    name: "a long reply at {pin}",
    panel: room,
    lines: [(1, "Huh?"), (0, "{retort} ".repeat(3))],
    word_limit: 12,
    pins: [Pin { speech: 1, center: pin }],
    least_words,
    time_limit: 3s,
  }
}

// From many pins, the first speaker's tail is between the reply and its own speaker.
fn cut_off_reply(pin: Point) -> Case {
  panel = panel_of(640, 460, [Point(162, 420), Point(480, 251)], [face(162, 400), face(480, 231)])
  Case {
    name: "a cut-off reply at {pin}",
    panel: Panel { ..panel, direction: :right_to_left },
    lines: [(0, "Huh?"), (1, retort)],
    word_limit: 8,
    pins: [Pin { speech: 1, center: pin }],
    least_words: 1,
    time_limit: 3s,
  }
}

fn in_crowd(speaker: Size, repeats: Size, least_words: Size = 0) -> Case {
  Case {
    name: "the plan {repeats} times, from speaker {speaker} of a crowd",
    panel: crowd(),
    lines: [(speaker, plan.repeat(repeats))],
    least_words,
    time_limit: 10s,
  }
}

// Every tail of the second speaker's would end beside one of the others.
fn behind_a_wall() -> Case {
  mouths = [Point(400, 400), Point(400, 580), Point(200, 400), Point(600, 400)]
  Case {
    name: "a speaker behind a wall",
    panel: panel_of(800, 600, mouths, [rect(0, 370, 800, 600)]),
    lines: [(1, plan.repeat(100)), (0, "Fine.")],
    word_limit: Int.max_value(),
    time_limit: 10s,
  }
}

// Ten balloons can't be read before the first pin, so all twenty pins are deferred.
fn many_deferred_pins() -> Case {
  Case {
    name: "a chain with many deferred pins",
    panel: panel_of(520, 400, [Point(260, 390)], []),
    lines: List.filled(30, (0, "and so on")),
    pins: List.filled_by(20, i => Pin {
      speech: 10 + i,
      center: Point(60 + i % 5 * 100, 40 + i / 5 * 80),
    }),
    least_words: 30,
    time_limit: 10s,
  }
}

fn main() -> u8 {
  var cases: List<Case> = [long_reply(Point(380, 90), 33), cut_off_reply(Point(50, 130))]

  // An artist may drag a pin anywhere.
  for y in [50, 130, 330] {
    for x in 120..=470 by 70 {
      cases.extend([long_reply(Point(x, y), 1), cut_off_reply(Point(x, y))])
    }
  }

  cases.extend([in_crowd(50, 1), in_crowd(50, 12), in_crowd(10, 12, least_words: 204)])

  // The speech may be anyone's and of any length, and may be a reply or have a pin.
  for speaker in [40, 47, 53, 72, 95] {
    long = in_crowd(speaker, 1000)
    reply = Case {
      ..long,
      name: "{long.name}, as a reply",
      lines: [(10, "Huh?"), long.lines[0]],
      least_words: 1,
    }

    pinned = Case {
      ..long,
      name: "{long.name}, pinned",
      word_limit: 8,
      pins: [Pin { speech: 0, center: Point(200, 60) }],
    }

    cases.extend([long, reply, pinned])
  }

  cases.extend([behind_a_wall(), many_deferred_pins()])
  if cases.count(case => not case.passes()) == 0 { 0 } else { 1 }
}
