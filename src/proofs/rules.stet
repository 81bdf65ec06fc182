// Why adding a balloon keeps the rules about tails, even when it takes over its chain's.
part of rules

// The same balloons, though some may have lost their tails.
spec fn is_trimmed(before: [Outline], kept: [Outline]) -> Bool {
  kept.size == before.size and every i, outline in kept {
    outline == before[i] or outline == Outline { ..before[i], tail: none }
  }
}

proof fn chains_gain_no_tail(before: [Outline], kept: [Outline], next: Outline) {
  require is_trimmed(before, kept)
  require if next.tail is not none and next.neck is not none {
    every i, outline in kept {
      outline.tail is none or any j in i + 1..kept.size { kept[j].neck is none }
    }
  }

  claim if no_chain_has_two_tails(before) { no_chain_has_two_tails(kept + [next]) }
}

proof fn aims_stay_clear(before: [Outline], kept: [Outline], next: Outline, panel: Panel) {
  require is_trimmed(before, kept), aims_past_faces(next, panel), aims_past_mouths(next, panel)
  require every earlier in kept {
    aims_past(next, earlier, panel) and aims_past(earlier, next, panel)
  }

  claim if aims_are_clear(before, panel) { aims_are_clear(kept + [next], panel) }
}

// Taking a tail away can't tangle what's left.
proof fn connectors_stay_apart(before: [Outline], kept: [Outline], next: Outline) {
  require is_trimmed(before, kept), misses_own_neck(next)
  require every earlier in kept { are_untangled(earlier, next) }
  claim if connectors_never_meet(before) { connectors_never_meet(kept + [next]) }
}
