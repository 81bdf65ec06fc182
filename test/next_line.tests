// One more line doesn't lose what was placed before it.
import balloons { Direction, Panel, Pin, Point }
import random
import ./helpers/layouts { pinned, word_counts }
import ./helpers/proofreader { proofread }
import ./helpers/samples { face, panel_of, pin, question, rect, room, says, unbroken }

test "a pinned question stays when its speaker adds a word" {
  layout = proofread(room, [says(0, question), says(0, "Fine.")], 25, [pin(0, 160, 320)])
  expect layout.deferred.is_empty()
}

test "a question isn't cut short by the sentence after it" {
  regions = [face(70, 210), face(290, 110), rect(240, 160, 340, 260)]
  panel = panel_of(640, 260, [Point(70, 230), Point(290, 130)], regions)
  layout = proofread(panel, [says(0, "{question} Fine.", size: 22)], size: 22)
  expect word_counts(layout).sum() >= 5
  expect not layout.pieces.any(piece => piece.has_mark_after)
  expect not layout.deferred.any(passage => passage.is_continued)
}

test "a pinned reply stays when its speaker adds a word, with or without breaking" {
  (passages, pins) = ([says(1, question), says(0, "Out."), says(0, "Fine.")], [pin(1, 400, 150)])
  expect pinned(room, passages.map(unbroken), pins).deferred.is_empty()
  expect proofread(room, passages, 25, pins).deferred.is_empty()
}

test "a pinned speech that follows a chain stays when its speaker adds a word" {
  passages = [says(1, "No."), says(1, question), says(0, question), says(0, "Fine.")]
  expect pinned(room, passages.map(unbroken), [pin(2, 380, 110)]).balloons.size >= 3
}

const lines: List<Text> = ["No.", "Out.", "Listen to me.", question, "I am not going back."]

fn any_line(edit rng: random.Rng) -> Text { lines[rng.below(lines.size)] }

fn any_pin(edit rng: random.Rng, speech: Size, panel: Panel) -> Pin {
  pin(speech, rng.between(30, panel.frame.right - 30), rng.between(30, panel.frame.bottom - 30))
}

// The second speaker stands in the way of the first one's tails and necks.
fn cluttered_panel(edit rng: random.Rng) -> Panel {
  (x, y) = (rng.between(240, 340), rng.between(110, 160))
  mouths = [Point(rng.between(50, 120), rng.between(200, 240)), Point(x, y)]
  regions = mouths.map(mouth => face(mouth.x, mouth.y - 20)) + [rect(x - 50, y + 30, x + 50, 260)]
  Panel { ..panel_of(640, 260, mouths, regions), direction: Direction.all[rng.below(2)] }
}

fn expect_first_sentence_to_stay(seed: u64) {
  var rng = random.new(seed)
  panel = cluttered_panel(edit rng)
  (sentence, limit) = (any_line(edit rng), [3, 25][rng.below(2)])
  has_pin = rng.chance(0.5)
  size = rng.between(if has_pin { 9 } else { 18 }, 24)
  pins: List<Pin> = if has_pin { [any_pin(edit rng, 0, panel)] } else { [] }
  alone = says(0, sentence, size: size)
  next = any_line(edit rng)
  apart = [alone, says(rng.below(2), next, size: size)]
  if pinned(panel, [alone].map(unbroken), pins).deferred.is_empty() {
    expect not pinned(panel, apart.map(unbroken), pins).balloons.is_empty()
  }

  if not proofread(panel, [alone], limit, pins, size).deferred.is_empty() { return }

  joined = [says(0, "{sentence} {next}", size: size)]
  expect word_counts(proofread(panel, joined, limit, pins, size)).sum() >= alone.words.size
  expect word_counts(proofread(panel, apart, limit, pins, size)).sum() >= alone.words.size
}

test "a first sentence that's placed whole by itself is placed whole whatever follows" (seed: u64) {
  set_time_limit(120s)
  expect_first_sentence_to_stay(seed)
}

fn expect_pinned_speech_to_stay(seed: u64) {
  var rng = random.new(seed)
  speaker = rng.below(2)
  earlier = List.filled_by(rng.between(1, 2), _ => says(1 - speaker, any_line(edit rng)))
  ending = earlier + [says(speaker, any_line(edit rng))]
  going_on = ending + [says(speaker, any_line(edit rng))]

  // It's hardest near the top, where there's little room for what has to be read first.
  var pins: List<Pin> = [
    pin(earlier.size, rng.between(130, 400), rng.between(45, 70 + 45 * (earlier.size - 1))),
  ]
  if rng.chance(0.2) { pins.push(any_pin(edit rng, 0, room)) }
  if pinned(room, ending.map(unbroken), pins).deferred.is_empty() {
    expect pinned(room, going_on.map(unbroken), pins).balloons.size >= ending.size
  }

  limit = rng.between(3, 8)
  before = proofread(room, ending, limit, pins)
  if before.deferred.is_empty() {
    expect word_counts(proofread(room, going_on, limit, pins)).sum() >= word_counts(before).sum()
  }
}

test "a pinned speech that's placed at a dialogue's end stays when its speaker goes on" (
  seed: u64,
) {
  set_time_limit(120s)
  expect_pinned_speech_to_stay(seed)
}

test "a first sentence stays whole whatever follows, in 300 fixed scenes" {
  set_time_limit(120s)
  for seed in 0..300 { expect_first_sentence_to_stay(u64(seed)) }
}

test "a pinned speech stays when its speaker goes on, in 60 fixed scenes" {
  set_time_limit(120s)
  for seed in 0..60 { expect_pinned_speech_to_stay(u64(seed)) }
}
