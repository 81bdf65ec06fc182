// Random dialogues, broken, beside what `lay_out` does with divisions that a user could make.
import balloons { Direction, Layout, Oval, Panel, Passage, Piece, Point, Rect, Region, lay_out }
import random
import ./helpers/layouts { preferred_pieces }
import ./helpers/proofreader { as_speech, fits_alone, proofread }
import ./helpers/random_scenes { random_passage }
import ./helpers/samples { lettering }

// Most dialogues overflow it.
fn small_panel(edit rng: random.Rng, direction: Direction) -> Panel {
  (right, bottom) = (rng.between(100, 260), rng.between(120, 260))
  mouths = List.filled_by(rng.between(1, 2), _ => Point(rng.below(right), bottom - rng.below(60)))
  frame = Rect { left: 0, top: 0, right, bottom }
  keep_clear: List<Region> = if rng.chance(0.5) {
    [:rect(Rect { ..frame, left: rng.below(60), top: bottom - 60 })]
  } else {
    mouths.map(center => :oval(Oval { center, radius_x: 30, radius_y: 40 }))
  }

  Panel { frame, mouths, keep_clear, direction }
}

fn as_speeches(pieces: [Piece], panel: Panel, passages: [Passage]) -> Layout {
  lay_out(panel, pieces.map(piece => as_speech(piece, passages)), lettering)
}

fn word_count(pieces: [Piece]) -> Int { pieces.sum(piece => piece.end - piece.start) }

// Returns how many words were placed.
fn compare_random_scene(seed: u64) -> Int {
  var rng = random.new(seed)
  panel = small_panel(edit rng, Direction.all[rng.below(2)])
  passages =
    List.filled_by(rng.between(1, 3), _ => random_passage(edit rng, rng.below(panel.mouths.size)))
  limit = rng.between(1, 14)
  layout = proofread(panel, passages, limit)
  placed = word_count(layout.pieces)

  pieces = preferred_pieces(passages, limit)
  preferred = as_speeches(pieces, panel, passages)
  if preferred.deferred.is_empty() {
    expect layout.pieces == pieces and layout.balloons == preferred.balloons
  }

  // The preferred division can't end after any later sentence.
  for i, piece in pieces[..preferred.balloons.size] {
    words = passages[piece.speech].words
    for end in piece.start + 1..=piece.end {
      cut = pieces[..i] + [Piece { ..piece, end }]
      if word_count(cut) > placed and (end == words.size or words[end - 1].ends_sentence) {
        expect not as_speeches(cut, panel, passages).deferred.is_empty()
      }
    }
  }

  // If the first sentence is cut, it doesn't fit by itself, and one balloon holds no more of it.
  size = passages[0].first_sentence_size()
  if placed < size {
    first = [Passage { ..passages[0], words: passages[0].words[..size] }]
    expect not as_speeches(preferred_pieces(first, limit), panel, first).deferred.is_empty()
    for count in placed + 1..=min(limit, size) { expect not fits_alone(count, panel, passages) }
  }

  placed
}

test "a likely scene keeps every rule, and does no worse than the preferred division" (seed: u64) {
  set_time_limit(120s)
  _ = compare_random_scene(seed)
}

test "a piece that only fits with its mark is placed" { _ = compare_random_scene(12355) }

test "a first sentence that only fits as it's divided by itself is placed whole" {
  _ = compare_random_scene(each(20521, 24893, 29332))
}

test "every rule is kept where the preferred division only fits by ending inside a later sentence" {
  _ = compare_random_scene(each(11148, 15086, 30374, 40911, 51153, 53090))
}

test "200 fixed scenes with breaking get no fewer words than before" {
  set_time_limit(120s)
  var placed = 0
  for seed in 0..200 { placed += compare_random_scene(u64(seed)) }
  expect placed >= 1020  // Raise this if the search gets better.
}
