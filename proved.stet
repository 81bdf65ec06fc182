// This file is only here for its proofs. The first few compare two calls. The other claims share a
// few helpers with the code, such as those that turn a region or a tail into a shape, and the rest
// of these say what each means, so a slip can't hide.
import ./balloons { BrokenLayout, lay_out, lay_out_broken, lay_out_broken_pinned, lay_out_pinned }
import ./src/geometry { Oval, Point, Quad, Rect, Shape, segment }
import ./src/job { Job }
import ./src/outline { Outline, Tail, joins }
import ./src/passage { Breaking, Passage, PassageWord }
import ./src/piece { Piece, are_consecutive, is_rest, reach }
import ./src/pin { Pin, by_speech, no_pins }
import ./src/plan { BrokenJob }
import ./src/planner { fullest_plan }
import ./src/proofs/algebra { leg_is_shorter }
import ./src/proofs/points { at_scale }
import ./src/rules { tails_end_by_their_speakers }
import ./src/scene { Lettering, Panel, Region, Speech }
import ./src/separation { ExactPoint, Weights, covers, is_blend }

pub proof fn first_sentence_stays_whole(
  panel: Panel,
  passages: [Passage],
  lettering: Lettering,
  breaking: Breaking,
) {
  require passages.size > 0

  spec sentence = passages[0].first_sentence()
  claim if lay_out_broken(panel, [sentence], lettering, breaking) returns alone {
    if lay_out_broken(panel, passages, lettering, breaking) returns followed {
      if alone.deferred.is_empty() { reach(followed.pieces) >= (0, sentence.words.size) }
    }
  }
}

// `own` is the first speech's pin, if it has one.
pub proof fn first_sentence_stays_whole_with_pins(
  panel: Panel,
  passages: [Passage],
  lettering: Lettering,
  breaking: Breaking,
  pins: [Pin],
  own: [Pin],
) {
  require passages.size > 0, own == pins.filter(pin => pin.speech == 0)

  spec sentence = passages[0].first_sentence()
  claim if lay_out_broken_pinned(panel, [sentence], lettering, breaking, own) returns alone {
    if lay_out_broken_pinned(panel, passages, lettering, breaking, pins) returns followed {
      if alone.deferred.is_empty() { reach(followed.pieces) >= (0, sentence.words.size) }
    }
  }

  prove if by_speech(own, 1) returns first {
    if by_speech(pins, passages.size) returns centers {
      first[0] == centers[0] and first == centers[..1]
    }
  }
}

pub proof fn pinning_in_place_loses_no_speech(
  panel: Panel,
  speeches: [Speech],
  lettering: Lettering,
  pins: [Pin],
) {
  claim if lay_out(panel, speeches, lettering) returns free {
    if lay_out_pinned(panel, speeches, lettering, pins) returns pinned {
      if (every pin in pins {
        0 <= pin.speech < free.balloons.size
          and free.balloons[pin.speech].outline.oval.center == pin.center
      }) {
        pinned.balloons.size >= free.balloons.size
      }
    }
  }
}

pub proof fn pinning_in_place_loses_no_word(
  panel: Panel,
  passages: [Passage],
  lettering: Lettering,
  breaking: Breaking,
  pins: [Pin],
) {
  claim if lay_out_broken(panel, passages, lettering, breaking) returns free {
    if lay_out_broken_pinned(panel, passages, lettering, breaking, pins) returns pinned {
      if (every pin in pins { is_in_place(pin, free) }) {
        reach(pinned.pieces) >= reach(free.pieces)
      }
    }
  }

  // The plan without pins meets these pins, so the retry without them can use it.
  spec job = BrokenJob { panel, passages, pinned_at: no_pins(passages.size), lettering, breaking }
  prove if lay_out_broken(panel, passages, lettering, breaking) returns free {
    if by_speech(pins, passages.size) returns pinned_at {
      if (every pin in pins { is_in_place(pin, free) }) {
        BrokenJob { ..job, pinned_at }.is_met_by(fullest_plan(job))
      }
    }
  }
}

spec fn is_in_place(pin: Pin, layout: BrokenLayout) -> Bool {
  any i in 0..min(layout.pieces.size, layout.balloons.size) {
    layout.pieces[i].speech == pin.speech
      and layout.pieces[i].start == 0
      and layout.balloons[i].outline.oval.center == pin.center
  }
}

pub proof fn region_holds_just_its_points(region: Region, point: Point) {
  claim region.holds(point) == match region {
    :oval(oval) => oval_has(oval, point)
    :rect(rect) => is_within(at_scale(point, 1), rect)
  }
}

pub proof fn nothing_enclosed_sticks_out(frame: Rect, shape: Shape, point: ExactPoint) {
  require frame.encloses(shape), covers(shape, point)
  claim is_within(point, frame)

  if shape is :oval(oval) {
    across = (point.x - oval.center.x * point.scale) * oval.radius_y
    down = (point.y - oval.center.y * point.scale) * oval.radius_x
    leg_is_shorter(across, down, oval.radius_x * oval.radius_y * point.scale)
    leg_is_shorter(down, across, oval.radius_x * oval.radius_y * point.scale)
  }
}

pub proof fn mouth_is_in_its_shape(mouth: Point) {
  claim covers(mouth.shape(), at_scale(mouth, 1))

  prove has_blend(mouth.shape(), at_scale(mouth, 1), Weights { a: 1, b: 0, c: 0, d: 0 })
}

pub proof fn segment_covers_its_line(from: Point, to: Point, a: Size, b: Size) {
  require a + b > 0

  spec point = ExactPoint { x: a * from.x + b * to.x, y: a * from.y + b * to.y, scale: a + b }
  claim covers(segment(from, to), point)

  prove has_blend(segment(from, to), point, Weights { a, b, c: 0, d: 0 })
}

pub proof fn tail_covers_its_triangle(tail: Tail, a: Size, b: Size, c: Size) {
  require a + b + c > 0

  spec point = ExactPoint {
    x: a * tail.base_start.x + b * tail.tip.x + c * tail.base_end.x,
    y: a * tail.base_start.y + b * tail.tip.y + c * tail.base_end.y,
    scale: a + b + c,
  }

  claim covers(tail.shape(), point)

  prove has_blend(tail.shape(), point, Weights { a, b, c, d: 0 })
}

// Its base is in the balloon. Its tip is outside, nearer the mouth than the center is, and within a
// unit of the line through them. Looking from the tip to the mouth, the base is behind.
pub proof fn tail_leads_to_the_mouth(tail: Tail, oval: Oval, mouth: Point) {
  require tail.points(oval, mouth)

  spec whole_way = squared_distance(oval.center, mouth)
  spec area = (tail.tip.x - mouth.x) * (oval.center.y - mouth.y)
    - (tail.tip.y - mouth.y) * (oval.center.x - mouth.x)
  claim oval_has(oval, tail.base_start) and oval_has(oval, tail.base_end)
  claim not oval_has(oval, tail.tip) and squared_distance(tail.tip, mouth) < whole_way
  claim area * area <= whole_way
  claim is_obtuse(tail.base_start, tail.tip, mouth) and is_obtuse(tail.base_end, tail.tip, mouth)

  // The tip is between the center and the mouth along both axes.
  between_is_nearer(oval.center.x, tail.tip.x, mouth.x)
  between_is_nearer(oval.center.y, tail.tip.y, mouth.y)
  diagonal_is_longest(area, mouth.x - oval.center.x, mouth.y - oval.center.y)
}

// A point that's between two others, and on their line, is on the way.
pub proof fn nothing_in_line_is_missed(from: Point, point: Point, to: Point, a: Size, b: Size) {
  require from != to, a > 0, b > 0
  require (a + b) * point.x == a * from.x + b * to.x, (a + b) * point.y == a * from.y + b * to.y
  claim point.is_on_the_way(from, to)

  steps_are_parallel(point.x - from.x, point.y - from.y, to.x - point.x, to.y - point.y, a, b)
}

// A reader who finds someone within two steps of a tail's tip finds its speaker within three,
// however long a step is.
pub proof fn speaker_is_never_far_off(
  outlines: [Outline],
  panel: Panel,
  index: Size,
  bystander: Point,
  step: Size,
) {
  require tails_end_by_their_speakers(outlines, panel), index < outlines.size
  require panel.mouths.has(bystander), is_within(at_scale(bystander, 1), panel.frame)

  spec mouth = panel.mouths[outlines[index].speaker]
  claim if outlines[index].tail is some(tail) and is_within(at_scale(mouth, 1), panel.frame) {
    if is_in_reach(tail.tip, bystander, 2 * step) { is_in_reach(tail.tip, mouth, 3 * step) }
  }
}

pub proof fn neck_reaches_both_balloons(neck: Quad, earlier: Oval, later: Oval) {
  require joins(neck, earlier, later)
  claim oval_has(earlier, neck.a) and oval_has(earlier, neck.d)
  claim oval_has(later, neck.b) and oval_has(later, neck.c)
}

// The pieces' words and then the deferred ones are the dialogue's, each with its own speaker.
pub proof fn no_word_is_lost(pieces: [Piece], deferred: [Passage], passages: [Passage]) {
  require are_consecutive(pieces, passages), is_rest(deferred, pieces, passages)
  claim said_in_pieces(pieces, passages) + said_in(deferred) == said_in(passages)

  if pieces.last() is some(last) {
    pieces_say_the_start(pieces, passages, pieces.size - 1)
    (cut, later) = (passages[last.speech], passages[last.speech + 1..])
    if last.end < cut.words.size { prove deferred == [deferred[0]] + later }
  }
}

proof fn pieces_say_the_start(pieces: [Piece], passages: [Passage], index: Int) {
  require are_consecutive(pieces, passages), 0 <= index < pieces.size

  spec last = pieces[index]
  spec cut = passages[last.speech]
  claim said_in_pieces(pieces[..index + 1], passages)
    == said_in(passages[..last.speech]) + said_by(cut.speaker, cut.words[..last.end])

  if index > 0 { pieces_say_the_start(pieces, passages, index - 1) }
}

spec fn said_by(speaker: Size, words: [PassageWord]) -> [(Size, PassageWord)] {
  words.map(word => (speaker, word))
}

spec fn said_in(passages: [Passage]) -> [(Size, PassageWord)] {
  passages.flat_map(passage => said_by(passage.speaker, passage.words))
}

spec fn said_in_pieces(pieces: [Piece], passages: [Passage]) -> [(Size, PassageWord)] {
  pieces.flat_map(piece => said_in_piece(piece, passages))
}

spec fn said_in_piece(piece: Piece, passages: [Passage]) -> [(Size, PassageWord)] {
  if not piece.is_in(passages) { return [] }
  said_by(passages[piece.speech].speaker, passages[piece.speech].words[piece.start..piece.end])
}

spec fn oval_has(oval: Oval, point: Point) -> Bool { covers(:oval(oval), at_scale(point, 1)) }

spec fn is_within(point: ExactPoint, rect: Rect) -> Bool {
  rect.left * point.scale <= point.x <= rect.right * point.scale
    and rect.top * point.scale <= point.y <= rect.bottom * point.scale
}

spec fn has_blend(shape: Shape, point: ExactPoint, weights: Weights) -> Bool {
  shape is :quad(quad) and is_blend(point, quad, weights)
}

spec fn squared_distance(from: Point, to: Point) -> Int {
  (to.x - from.x) * (to.x - from.x) + (to.y - from.y) * (to.y - from.y)
}

spec fn is_in_reach(from: Point, to: Point, reach: Int) -> Bool {
  squared_distance(from, to) <= reach * reach
}

spec fn is_obtuse(from: Point, corner: Point, to: Point) -> Bool {
  squared_distance(from, corner) + squared_distance(corner, to) < squared_distance(from, to)
}

proof fn between_is_nearer(from: Int, at: Int, to: Int) {
  require min(from, to) <= at <= max(from, to)
  claim at == from or (to - at) * (to - at) < (to - from) * (to - from)
}

proof fn steps_are_parallel(x: Int, y: Int, next_x: Int, next_y: Int, a: Int, b: Int) {
  require a > 0, b > 0, a * x == b * next_x, a * y == b * next_y
  require x + next_x != 0 or y + next_y != 0
  claim x * next_y == y * next_x and x * next_x + y * next_y > 0
}

proof fn diagonal_is_longest(length: Int, across: Int, down: Int) {
  require length.abs() <= max(across.abs(), down.abs())
  claim length * length <= across * across + down * down
}
