// The rules that a panel's balloons keep, and the one function that adds a balloon under them.
import ./geometry { Length, Point, Shape, segment }
import ./order { reads_after }
import ./outline { Outline, joins }
import ./scene { Panel }
import ./separation { are_apart, are_disjoint, are_spaced }

part proofs/rules

pub spec fn keep_the_rules(outlines: [Outline], panel: Panel) -> Bool {
  keep_the_rules_so_far(outlines, panel) and every_chain_has_a_tail(outlines)
}

// A chain may still be waiting for a later balloon to bring its tail.
pub spec fn keep_the_rules_so_far(outlines: [Outline], panel: Panel) -> Bool {
  are_in_reading_order(outlines, panel)
    and spare_the_picture(outlines, panel)
    and spare_each_other(outlines)
    and connectors_never_meet(outlines)
    and point_at_speakers(outlines, panel)
    and are_joined_by_speaker(outlines)
    and no_chain_has_two_tails(outlines)
    and aims_are_clear(outlines, panel)
}

// Each balloon is `gap` away from the others, and from the frame, the regions and the mouths.
pub spec fn keep_the_gap(outlines: [Outline], panel: Panel, gap: Length) -> Bool {
  opaque

  every i, outline in outlines {
    has_margin(:oval(outline.oval), panel, gap) and every j in 0..i {
      are_spaced(:oval(outline.oval), :oval(outlines[j].oval), gap)
    }
  }
}

pub spec fn are_in_reading_order(outlines: [Outline], panel: Panel) -> Bool {
  every later in 0..outlines.size {
    every earlier in 0..later {
      reads_after(outlines[later].oval, outlines[earlier].oval, panel.direction)
    }
  }
}

pub spec fn spare_the_picture(outlines: [Outline], panel: Panel) -> Bool {
  every outline in outlines { is_all_clear(outline, panel) }
}

// Balloons don't meet, a tail meets only its own, and a neck only the two that it joins.
pub spec fn spare_each_other(outlines: [Outline]) -> Bool {
  every i, one in outlines {
    every j, other in outlines {
      if i != j { spares(one, other, j == i - 1) }
    }
  }
}

// No tail or neck meets another, even on the same balloon.
pub spec fn connectors_never_meet(outlines: [Outline]) -> Bool {
  opaque

  every i, one in outlines {
    misses_own_neck(one) and every j in 0..i { are_untangled(outlines[j], one) }
  }
}

pub spec fn point_at_speakers(outlines: [Outline], panel: Panel) -> Bool {
  every outline in outlines {
    outline.speaker < panel.mouths.size
      and if outline.tail is some(tail) { tail.points(outline.oval, panel.mouths[outline.speaker]) }
  }
}

// A balloon has a neck exactly when the one before it has the same speaker.
pub spec fn are_joined_by_speaker(outlines: [Outline]) -> Bool {
  every i, outline in outlines {
    if i > 0 and outlines[i - 1].speaker == outline.speaker {
      outline.neck is some(neck) and joins(neck, outlines[i - 1].oval, outline.oval)
    } else {
      outline.neck is none
    }
  }
}

// A chain is a balloon with no neck, and those that are joined on after it.
pub spec fn every_chain_has_a_tail(outlines: [Outline]) -> Bool {
  opaque

  every end in 0..=outlines.size {
    every start in 0..end { has_tail_if_whole(outlines, start, end) }
  }
}

pub spec fn no_chain_has_two_tails(outlines: [Outline]) -> Bool {
  opaque

  every later in 0..outlines.size {
    every earlier in 0..later {
      if outlines[earlier].tail is not none and outlines[later].tail is not none {
        any i in earlier + 1..=later { outlines[i].neck is none }
      }
    }
  }
}

// The line from a tail's tip to its mouth meets no other speaker's face, no other balloon, and no
// line from another balloon to a different mouth. No other mouth in the frame is on its way.
pub spec fn aims_are_clear(outlines: [Outline], panel: Panel) -> Bool {
  opaque

  every i, one in outlines {
    aims_past_faces(one, panel) and aims_past_mouths(one, panel) and every j, other in outlines {
      if i != j { aims_past(one, other, panel) }
    }
  }
}

// If a tail's speaker is in the frame, its tip is at most one and a half times as far from their
// mouth as from any other in the frame. `extended` doesn't see to this, since a chain's tail can
// still move to a later balloon.
pub spec fn tails_end_by_their_speakers(outlines: [Outline], panel: Panel) -> Bool {
  opaque

  every outline in outlines { ends_by_its_speaker(outline, panel) }
}

spec fn ends_by_its_speaker(outline: Outline, panel: Panel) -> Bool {
  opaque

  tail = outline.tail else return true
  mouth = panel.mouths.get(outline.speaker) else return false
  every other in panel.mouths {
    if panel.frame.holds(mouth) and panel.frame.holds(other) {
      4 * tail.tip.squared_distance_to(mouth) <= 9 * tail.tip.squared_distance_to(other)
    }
  }
}

spec fn aims_past_faces(outline: Outline, panel: Panel) -> Bool {
  opaque

  tail = outline.tail else return true
  mouth = panel.mouths.get(outline.speaker) else return false
  every region in panel.keep_clear {
    if not region.holds(mouth) and any other in panel.mouths { region.holds(other) } {
      are_disjoint(panel.frame.shape(), region.shape())
        or are_disjoint(segment(tail.tip, mouth), region.shape())
    }
  }
}

spec fn aims_past_mouths(outline: Outline, panel: Panel) -> Bool {
  opaque

  tail = outline.tail else return true
  mouth = panel.mouths.get(outline.speaker) else return false
  every other in panel.mouths {
    if panel.frame.holds(other) { not other.is_on_the_way(tail.tip, mouth) }
  }
}

spec fn aims_past(one: Outline, other: Outline, panel: Panel) -> Bool {
  opaque

  tail = one.tail else return true
  mouth = panel.mouths.get(one.speaker) else return false
  other_mouth = panel.mouths.get(other.speaker) else return false
  are_disjoint(segment(tail.tip, mouth), :oval(other.oval))
    and if other.tail is not none and other_mouth != mouth {
      are_disjoint(segment(tail.tip, mouth), segment(other.oval.center, other_mouth))
    }
}

spec fn has_tail_if_whole(outlines: [Outline], start: Int, end: Int) -> Bool {
  opaque

  if is_between_chains(outlines, start) and is_between_chains(outlines, end) {
    any i in start..end { outlines[i].tail is not none }
  }
}

spec fn is_between_chains(outlines: [Outline], at: Int) -> Bool {
  at == outlines.size or outlines[at].neck is none
}

spec fn is_all_clear(outline: Outline, panel: Panel) -> Bool {
  is_clear(:oval(outline.oval), panel)
    and (if outline.tail is some(tail) { is_clear(tail.shape(), panel) })
    and (if outline.neck is some(neck) { is_clear(:quad(neck), panel) })
}

spec fn is_clear(shape: Shape, panel: Panel) -> Bool {
  panel.frame.encloses(shape)
    and (every region in panel.keep_clear { are_disjoint(shape, region.shape()) })
    and (every mouth in panel.mouths { are_disjoint(shape, mouth.shape()) })
}

spec fn has_margin(shape: Shape, panel: Panel, gap: Length) -> Bool {
  opaque

  (panel.frame.inset(gap) is some(room) and room.encloses(shape))
    and (every region in panel.keep_clear { are_spaced(shape, region.shape(), gap) })
    and (every mouth in panel.mouths { are_spaced(shape, mouth.shape(), gap) })
}

spec fn spares(one: Outline, other: Outline, is_previous: Bool) -> Bool {
  are_disjoint(:oval(one.oval), :oval(other.oval))
    and (if one.tail is some(tail) { are_disjoint(tail.shape(), :oval(other.oval)) })
    and (if one.neck is some(neck) { is_previous or are_disjoint(:quad(neck), :oval(other.oval)) })
}

spec fn misses_own_neck(outline: Outline) -> Bool {
  if outline.tail is some(tail) and outline.neck is some(neck) {
    are_disjoint(tail.shape(), :quad(neck))
  }
}

spec fn are_untangled(one: Outline, other: Outline) -> Bool {
  (if one.tail is some(tail) { misses_connectors(tail.shape(), other) })
    and (if one.neck is some(neck) { misses_connectors(:quad(neck), other) })
}

spec fn misses_connectors(shape: Shape, outline: Outline) -> Bool {
  (if outline.tail is some(tail) { are_disjoint(shape, tail.shape()) })
    and (if outline.neck is some(neck) { are_disjoint(shape, :quad(neck)) })
}

// The outlines and then `next`, or none if that would break a rule. If `next` is joined on and has
// a tail, that takes the place of its chain's earlier tail. `drops_tail` removes that one anyway.
pub fn extended(
  outlines: [Outline],
  next: Outline,
  panel: Panel,
  gap: Length,
  drops_tail: Bool = false,
) -> List<Outline>? {
  require next.speaker < panel.mouths.size
  proved require point_at_speakers(outlines, panel)
  claim if result is some(longer) {
    longer.size == outlines.size + 1
      and longer[outlines.size] == next
      and every i, outline in outlines {
        longer[i].speaker == outline.speaker and longer[i].oval == outline.oval
      }
  }

  claim if keep_the_rules_so_far(outlines, panel) and result is some(longer) {
    keep_the_rules_so_far(longer, panel)
  }

  claim if keep_the_gap(outlines, panel, gap) and result is some(longer) {
    keep_the_gap(longer, panel, gap)
  }

  if not is_attached(next, outlines, panel) or is_knotted(next) { return none }
  kept = if next.neck is not none and (next.tail is not none or drops_tail) {
    without_last_tail(outlines)
  } else {
    copy outlines
  }

  for i, earlier in kept {
    if not can_follow(next, earlier, i == kept.size - 1, panel, gap) { return none }
  }

  if not fits_picture(:oval(next.oval), panel, gap) { return none }
  if next.tail is some(tail) and not fits_picture(tail.shape(), panel, 0) { return none }
  if next.neck is some(neck) and not fits_picture(:quad(neck), panel, 0) { return none }
  if aims_across_a_face(next, panel) or aims_at_another_mouth(next, panel) { return none }

  proof connectors_stay_apart(outlines, kept, next)
  proof chains_gain_no_tail(outlines, kept, next)
  proof aims_stay_clear(outlines, kept, next, panel)
  proof balloons_stay_in_order_and_apart(outlines, kept, next, panel, gap)

  // Taking this rule by itself spares the prover a long search.
  prove if spare_the_picture(outlines, panel) { spare_the_picture(kept + [next], panel) }
  kept + [next]
}

// Whether these two balloons keep the rules between them.
pub fn can_follow(
  next: Outline,
  earlier: Outline,
  is_previous: Bool,
  panel: Panel,
  gap: Length,
) -> Bool {
  require next.speaker < panel.mouths.size, earlier.speaker < panel.mouths.size
  claim if result { are_compatible(next, earlier, is_previous, panel, gap) }

  reads_after(next.oval, earlier.oval, panel.direction)
    and avoids(next, earlier, is_previous, gap)
    and avoids(earlier, next, false, gap)
    and not are_tangled(earlier, next)
    and not blocks_aim(earlier, next, panel)
    and not blocks_aim(next, earlier, panel)
}

// Whether the shape is inside the frame, and `gap` away from that and from every region and mouth.
pub fn fits_picture(shape: Shape, panel: Panel, gap: Length) -> Bool {
  claim if result { is_clear(shape, panel) and has_margin(shape, panel, gap) }

  room = panel.frame.inset(gap) else return false
  room.encloses(shape)
    and panel.keep_clear.all(region => are_apart(shape, region.shape(), gap))
    and panel.mouths.all(mouth => are_apart(shape, mouth.shape(), gap))
}

// Whether a layout may end with these balloons. Until then, a chain's tail can still change.
pub fn have_good_tails(outlines: [Outline], panel: Panel) -> Bool {
  proved require point_at_speakers(outlines, panel)
  claim if result {
    every_chain_has_a_tail(outlines) and tails_end_by_their_speakers(outlines, panel)
  }

  not has_tailless_chain(outlines) and not has_misleading_tail(outlines, panel)
}

fn has_tailless_chain(outlines: [Outline]) -> Bool {
  claim result or every_chain_has_a_tail(outlines)

  var is_waiting = false
  for outline in outlines {
    if outline.neck is none {
      if is_waiting { return true }
      is_waiting = true
    }

    if outline.tail is not none { is_waiting = false }
  }

  is_waiting
}

fn has_misleading_tail(outlines: [Outline], panel: Panel) -> Bool {
  proved require point_at_speakers(outlines, panel)
  claim result == not tails_end_by_their_speakers(outlines, panel)

  outlines.any(outline => {
    outline.tail is some(tail) and is_misleading(tail.tip, panel.mouths[outline.speaker], panel)
  })
}

// Whether readers would give the line to someone else, because the tail ends so much nearer them.
pub fn is_misleading(tip: Point, mouth: Point, panel: Panel) -> Bool {
  panel.frame.holds(mouth)
    and panel.mouths.any(other => panel.frame.holds(other) and is_much_nearer(tip, other, mouth))
}

// One and a half, squared, is 9 / 4.
pub fn is_much_nearer(tip: Point, other: Point, mouth: Point) -> Bool {
  4 * tip.squared_distance_to(mouth) > 9 * tip.squared_distance_to(other)
}

fn is_attached(next: Outline, outlines: [Outline], panel: Panel) -> Bool {
  require next.speaker < panel.mouths.size

  mouth = panel.mouths[next.speaker]
  if next.tail is some(tail) and not tail.points(next.oval, mouth) { return false }
  if outlines.last() is some(previous) and previous.speaker == next.speaker {
    next.neck is some(neck) and joins(neck, previous.oval, next.oval)
  } else {
    next.neck is none
  }
}

fn without_last_tail(outlines: [Outline]) -> List<Outline> {
  claim is_trimmed(outlines, result)
  claim every i, outline in result {
    outline.tail is none or any j in i + 1..result.size { result[j].neck is none }
  }

  var chain_start = outlines.size - 1
  while chain_start > 0 and outlines[chain_start].neck is not none { chain_start -= 1 }
  List.filled_by(outlines.size, i => if i < chain_start {
    outlines[i]
  } else {
    Outline { ..outlines[i], tail: none }
  })
}

fn avoids(one: Outline, other: Outline, is_previous: Bool, gap: Length) -> Bool {
  claim if result { spares(one, other, is_previous) }
  claim if result { are_spaced(:oval(one.oval), :oval(other.oval), gap) }

  body = Shape.oval(other.oval)
  if not are_apart(:oval(one.oval), body, gap) { return false }
  if one.tail is some(tail) and not are_apart(tail.shape(), body, gap) { return false }
  if one.neck is some(neck) { is_previous or are_apart(:quad(neck), body, gap) } else { true }
}

// Tails and necks that cross would leave readers unsure who says what.
fn are_tangled(one: Outline, other: Outline) -> Bool {
  claim result or are_untangled(one, other)

  (one.tail is some(tail) and meets_connector(tail.shape(), other))
    or (one.neck is some(neck) and meets_connector(:quad(neck), other))
}

fn is_knotted(outline: Outline) -> Bool {
  outline.tail is some(tail)
    and outline.neck is some(neck)
    and not are_apart(tail.shape(), :quad(neck), 0)
}

fn meets_connector(shape: Shape, outline: Outline) -> Bool {
  (outline.tail is some(tail) and not are_apart(shape, tail.shape(), 0))
    or (outline.neck is some(neck) and not are_apart(shape, :quad(neck), 0))
}

// A tail may stop well short of its mouth, and readers follow its line the rest of the way. That
// line mustn't lead them to another balloon, or across the line to another speaker.
fn blocks_aim(one: Outline, other: Outline, panel: Panel) -> Bool {
  require one.speaker < panel.mouths.size, other.speaker < panel.mouths.size
  claim result or aims_past(other, one, panel)

  tail = other.tail else return false
  (mouth, own_mouth) = (panel.mouths[other.speaker], panel.mouths[one.speaker])
  rest_of_way = segment(tail.tip, mouth)
  if not are_apart(rest_of_way, :oval(one.oval), 0) { return true }
  one.tail is not none
    and own_mouth != mouth
    and not are_apart(rest_of_way, segment(one.oval.center, own_mouth), 0)
}

// Nor may that line lead them to someone else's face, even one that the frame cuts short.
fn aims_across_a_face(outline: Outline, panel: Panel) -> Bool {
  require outline.speaker < panel.mouths.size
  claim result or aims_past_faces(outline, panel)

  tail = outline.tail else return false
  mouth = panel.mouths[outline.speaker]
  panel.keep_clear.any(region => {
    not region.holds(mouth)
      and not are_apart(segment(tail.tip, mouth), region.shape(), 0)
      and not are_apart(panel.frame.shape(), region.shape(), 0)
      and panel.mouths.any(other => region.holds(other))
  })
}

// Someone who's in no region, or in the same one as the speaker, is known only by their mouth.
fn aims_at_another_mouth(outline: Outline, panel: Panel) -> Bool {
  require outline.speaker < panel.mouths.size
  claim result or aims_past_mouths(outline, panel)

  tail = outline.tail else return false
  mouth = panel.mouths[outline.speaker]
  panel.mouths.any(other => panel.frame.holds(other) and other.is_on_the_way(tail.tip, mouth))
}
