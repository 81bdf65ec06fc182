// Random scenes with pins.
import balloons { Balloon, Direction, Oval, Panel, Pin, Point, Rect, Region, Speech, Word, lay_out }
import random
import ./helpers/layouts { pinned, preferred_pieces }
import ./helpers/proofreader { as_speech, proofread }
import ./helpers/random_scenes { random_passage }
import ./helpers/samples { lettering }

// Some mouths are off the panel, and some panels have scenery.
fn panel_with_faces(edit rng: random.Rng) -> Panel {
  (right, bottom) = (rng.between(250, 500), rng.between(200, 350))
  mouths = List.filled_by(rng.between(1, 3), _ => {
    Point(rng.between(-20, right + 20), rng.between(bottom / 2, bottom))
  })

  var keep_clear = mouths.map(mouth => {
    Region.oval(Oval { center: Point(mouth.x, mouth.y - 20), radius_x: 40, radius_y: 50 })
  })

  if rng.chance(0.3) {
    (left, top) = (rng.below(right), rng.below(bottom))
    keep_clear.push(:rect(Rect { left, top, right: left + 60, bottom: top + 40 }))
  }

  frame = Rect { left: 0, top: 0, right, bottom }
  Panel { frame, mouths, keep_clear, direction: Direction.all[rng.below(2)] }
}

fn random_speeches(edit rng: random.Rng, panel: Panel) -> List<Speech> {
  List.filled_by(rng.between(2, 6), _ => {
    speaker = rng.below(panel.mouths.size)
    words = List.filled_by(rng.between(1, 6), i => Word { text: "{i}", width: rng.between(9, 72) })
    Speech { speaker, words }
  })
}

// They run roughly down the panel, so that many can be kept.
fn random_pins(edit rng: random.Rng, speech_count: Size, frame: Rect) -> List<Pin> {
  var pins = List<Pin>()
  for speech in 0..speech_count {
    y = (speech * 50 + rng.between(20, 120)) * frame.bottom / (speech_count * 50 + 150)
    if rng.chance(0.4) {
      pins.push(Pin { speech, center: Point(rng.below(frame.right), y) })
    }
  }

  rng.shuffle(edit pins)
  pins
}

test "a likely scene with pins keeps every rule, and its deferred pins take no room" (seed: u64) {
  set_time_limit(120s)
  var rng = random.new(seed)
  panel = panel_with_faces(edit rng)
  speeches = random_speeches(edit rng, panel)
  pins = random_pins(edit rng, speeches.size, panel.frame)
  layout = pinned(panel, speeches, pins)
  expect pinned(panel, speeches, pins.reversed()) == layout

  count = layout.balloons.size
  end = pins.filter(pin => pin.speech >= count).map(pin => pin.speech).min() else return
  expect pinned(panel, speeches[..end], pins.filter(pin => pin.speech < end)).balloons
    == layout.balloons
}

// Whether pinning this share of a layout's balloons where they are leaves as many placed.
fn survives_pinning(seed: u64, share: F64) -> Bool {
  var rng = random.new(seed)
  panel = panel_with_faces(edit rng)
  speeches = random_speeches(edit rng, panel)
  finished = lay_out(panel, speeches, lettering).balloons
  var pins = List<Pin>()
  for speech, balloon in finished {
    if rng.chance(share) {
      pins.push(Pin { speech, center: balloon.outline.oval.center })
    }
  }

  pinned(panel, speeches, pins).balloons.size >= finished.size
}

test "pinning some or all balloons where they are loses none, in 100 fixed scenes" {
  set_time_limit(120s)
  share = each(0.3, 1.0)
  for seed in 0..100 { expect survives_pinning(u64(seed), share) }
}

test "with breaking, deferred pins take no room, and a preferred division that fits is used" (
  seed: u64,
) {
  set_time_limit(120s)
  var rng = random.new(seed)
  panel = panel_with_faces(edit rng)
  passages =
    List.filled_by(rng.between(1, 3), _ => random_passage(edit rng, rng.below(panel.mouths.size)))
  (limit, pins) = (rng.between(1, 14), random_pins(edit rng, passages.size, panel.frame))
  layout = proofread(panel, passages, limit, pins)

  pieces = preferred_pieces(passages, limit)
  moved = pins.filter_map(pin => {
    Pin { ..pin, speech: try pieces.find_where(piece => piece.speech == pin.speech) }
  })

  preferred = pinned(panel, pieces.map(piece => as_speech(piece, passages)), moved)
  if preferred.deferred.is_empty() {
    expect layout.pieces == pieces and layout.balloons == preferred.balloons
  }

  count = layout.pieces.count(piece => piece.start == 0)
  end = pins.filter(pin => pin.speech >= count).map(pin => pin.speech).min() else return
  before = proofread(panel, passages[..end], limit, pins.filter(pin => pin.speech < end))
  expect before.pieces == layout.pieces and before.balloons == layout.balloons
}

type FewPoints = List<Point> where it.size <= 3

test "pins anywhere that the types allow keep every rule" (seed: u64, points: FewPoints) {
  set_time_limit(120s)
  var rng = random.new(seed)
  panel = panel_with_faces(edit rng)
  speeches = random_speeches(edit rng, panel)
  count = min(points.size, speeches.size)
  _ = pinned(panel, speeches, List.filled_by(count, i => Pin {
    speech: speeches.size - 1 - i,
    center: points[i],
  }))
}

fn checksum(balloons: [Balloon]) -> Int {
  balloons.sum(balloon => {
    Oval { center, radius_x, radius_y } = balloon.outline.oval
    tip = balloon.outline.tail?.tip else Point(0, 0)
    center.x + 3 * center.y + 5 * radius_x + 7 * radius_y + 11 * tip.x + 13 * tip.y
  })
}

test "80 fixed layouts without pins are as they were" {
  set_time_limit(120s)
  var whole = 0, broken = 0
  for seed in 0..40 {
    var rng = random.new(u64(seed))
    panel = panel_with_faces(edit rng)
    whole += checksum(lay_out(panel, random_speeches(edit rng, panel), lettering).balloons)
    passages = List.filled_by(2, _ => random_passage(edit rng, rng.below(panel.mouths.size)))
    broken += checksum(proofread(panel, passages, 8).balloons)
  }

  expect whole == 417916 and broken == 323276
}
