// Why adding a balloon leaves every chain with a tail.
part of rules

// `after` has one more balloon, which has a tail or a neck. Only a balloon of the same chain can
// have lost its tail, and only if the new one has one.
spec fn is_next_step(before: [Outline], after: [Outline]) -> Bool {
  last = before.size
  after.size == last + 1
    and (after[last].tail is not none or (after[last].neck is not none and last > 0))
    and (every i in 0..last { after[i].neck == before[i].neck })
    and every i in 0..last {
      if after[i].tail != before[i].tail {
        after[last].tail is not none and every j in i + 1..=last { after[j].neck is not none }
      }
    }
}

proof fn chains_keep_their_tails(before: [Outline], after: [Outline]) {
  claim if every_chain_has_a_tail(before) and is_next_step(before, after) {
    every_chain_has_a_tail(after)
  }
}
