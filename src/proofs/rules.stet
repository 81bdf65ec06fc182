// Why adding a balloon keeps the rules about tails, even when it takes over its chain's.
part of rules

// The same balloons, though some may have lost their tails.
spec fn is_trimmed(before: [Outline], kept: [Outline]) -> Bool {
  kept.size == before.size and every i, outline in kept {
    outline == before[i] or outline == Outline { ..before[i], tail: none }
  }
}

// What the rules ask of a balloon and an earlier one.
spec fn are_compatible(
  next: Outline,
  earlier: Outline,
  is_previous: Bool,
  panel: Panel,
  gap: Length,
) -> Bool {
  opaque

  reads_after(next.oval, earlier.oval, panel.direction)
    and spares(next, earlier, is_previous)
    and spares(earlier, next, false)
    and are_spaced(:oval(next.oval), :oval(earlier.oval), gap)
    and are_untangled(earlier, next)
    and aims_past(next, earlier, panel)
    and aims_past(earlier, next, panel)
}

proof fn balloons_stay_in_order_and_apart(
  before: [Outline],
  kept: [Outline],
  next: Outline,
  panel: Panel,
  gap: Length,
) {
  require is_trimmed(before, kept), has_margin(:oval(next.oval), panel, gap)
  require every i, earlier in kept {
    are_compatible(next, earlier, i == kept.size - 1, panel, gap)
  }

  claim if are_in_reading_order(before, panel) { are_in_reading_order(kept + [next], panel) }
  claim if spare_each_other(before) { spare_each_other(kept + [next]) }
  claim if keep_the_gap(before, panel, gap) { keep_the_gap(kept + [next], panel, gap) }
}

proof fn chains_gain_no_tail(before: [Outline], kept: [Outline], next: Outline) {
  require is_trimmed(before, kept)
  require if next.tail is not none and next.neck is not none {
    every i, outline in kept {
      outline.tail is none or any j in i + 1..kept.size { kept[j].neck is none }
    }
  }

  claim if no_chain_has_two_tails(before) { no_chain_has_two_tails(kept + [next]) }
}

proof fn aims_stay_clear(before: [Outline], kept: [Outline], next: Outline, panel: Panel) {
  require is_trimmed(before, kept), aims_past_faces(next, panel), aims_past_mouths(next, panel)
  require every earlier in kept {
    aims_past(next, earlier, panel) and aims_past(earlier, next, panel)
  }

  claim if aims_are_clear(before, panel) { aims_are_clear(kept + [next], panel) }
}

// Taking a tail away can't tangle what's left.
proof fn connectors_stay_apart(before: [Outline], kept: [Outline], next: Outline) {
  require is_trimmed(before, kept), misses_own_neck(next)
  require every earlier in kept { are_untangled(earlier, next) }
  claim if connectors_never_meet(before) { connectors_never_meet(kept + [next]) }
}
