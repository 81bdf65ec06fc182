// Times ordinary panels, and ones that are extreme in each way.
import balloons {
  Breaking, Panel, Passage, PassageWord, Pin, Point, Rect, Region, Speech, Word, WordLimit,
  lay_out_broken_pinned, lay_out_pinned,
}
import /test/helpers/samples { large_lettering, panel_of }

fn empty_panel(right: Int, bottom: Int) -> Panel {
  panel_of(right, bottom, [Point(right / 4, bottom - 50), Point(right * 3 / 4, bottom - 50)], [])
}

fn dialogue(speech_count: Size, word_count: Size, speaker_count: Size = 2) -> List<Speech> {
  words = List.filled_by(word_count, i => Word { text: "word", width: 20 + i * 17 % 50 })
  List.filled_by(speech_count, i => Speech { speaker: i % speaker_count, words })
}

fn time(name: Str, panel: Panel, speeches: [Speech], pins: [Pin] = []) {
  start = Clock.monotonic()
  layout = lay_out_pinned(panel, speeches, large_lettering, pins)
  Console.print("{name}: placed {layout.balloons.size} in {Clock.monotonic() - start}")
}

fn time_broken(
  name: Str,
  panel: Panel,
  speeches: [Speech],
  sentence_size: Size,
  word_limit: WordLimit,
  pins: [Pin] = [],
) {
  passages = speeches.map(speech => Passage {
    speaker: speech.speaker,
    words: List.filled_by(speech.words.size, i => {
      Word { text, width } = speech.words[i]
      PassageWord { text, width, ends_sentence: (i + 1) % sentence_size == 0 }
    }),
  })

  breaking = Breaking { word_limit, mark: Word { text: "...", width: 20 } }
  start = Clock.monotonic()
  layout = lay_out_broken_pinned(panel, passages, large_lettering, breaking, pins)
  words = layout.pieces.sum(piece => piece.end - piece.start)
  Console.print(
    "{name}: placed {layout.pieces.size}, with {words} words, in {Clock.monotonic() - start}"
  )
}

fn main() {
  specks = List.filled_by(1000, i => {
    (left, top) = (i * 37 % 800, 400 + i * 13 % 200)
    Region.rect(Rect { left, top, right: left + 3, bottom: top + 3 })
  })

  time("4 speeches", empty_panel(800, 600), dialogue(4, 12))
  time("10,000 speeches", empty_panel(800, 600), dialogue(10_000, 12))
  time("a full screen", empty_panel(1920, 1080), dialogue(10_000, 12))
  time("1,000 regions", Panel { ..empty_panel(800, 600), keep_clear: specks }, dialogue(4, 12))
  time("a chain of 100", empty_panel(800, 20_000), dialogue(100, 12, 1))
  time("a huge panel", empty_panel(1_000_000, 1_000_000), dialogue(20, 12))
  time("100,000 words", empty_panel(1_000_000, 1_000_000), dialogue(1, 100_000))

  time_broken("a broken monologue", empty_panel(520, 400), dialogue(1, 200), 5, 25)
  time_broken("10,000 broken speeches", empty_panel(520, 400), dialogue(10_000, 12), 5, 25)
  time_broken("a million words", empty_panel(520, 400), dialogue(1, 1_000_000), 1_000_000, 25)
  time_broken("a larger panel", empty_panel(800, 600), dialogue(1, 1000), 5, 25)
  time_broken("a word in each balloon", empty_panel(520, 400), dialogue(1, 200), 5, 1)
  time_broken("a full screen, broken", empty_panel(1920, 1080), dialogue(1, 10_000), 5, 25)

  kept = [Pin { speech: 1, center: Point(690, 90) }, Pin { speech: 3, center: Point(470, 260) }]
  unreached = List.filled_by(4, i => Pin { speech: 20 + i, center: Point(100 + 200 * i, 470) })
  time("4 speeches, 2 pinned", empty_panel(800, 600), dialogue(4, 12), kept)
  time("4 pins that aren't reached", empty_panel(800, 600), dialogue(30, 12), unreached)
  time_broken("2 pins, broken", empty_panel(800, 600), dialogue(30, 12), 5, 10, kept)
  time_broken("4 unreached pins, broken", empty_panel(800, 600), dialogue(30, 12), 5, 10, unreached)
  time_broken(
    "a million words, pinned",
    empty_panel(800, 600),
    dialogue(2, 500_000),
    500_000,
    25,
    kept[..1],
  )
}
