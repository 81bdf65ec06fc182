// Places a dialogue's speeches whole, and tries again where a search is known to fall short.
import ./draft { Draft, WholeJob }
import ./geometry { Point }
import ./horizon { ends_to_retry }
import ./pin { are_met, next_pinned, no_pins, with_first }
import ./proofs/room { met_pins_are_not_blocked }
import ./scanner { find_site }
import ./scene { Lettering, Panel, Speech }
import ./search { best_draft }
import ./job { Job }

pub fn fullest_draft(job: WholeJob) -> Draft {
  proved require job.is_sound()
  claim result.answers(job)
  claim if job.has_no_pins() { identical(result, opened_draft(job)) }

  claim if not job.has_no_pins() and unpinned_draft(job) is some(draft) {
    result.outlines.size >= draft.outlines.size
  }

  found = opened_draft(job)
  if job.has_no_pins() { return found }
  best = going_on_from_pin(found, job)
  whole = or_unpinned(best, job.speeches.size, job)

  // What's before a deferred pin is laid out as if the dialogue ended there.
  end = next_pinned(job.pinned_at, whole.outlines.size) else return whole
  or_unpinned(whole, end, job)
}

// A search counts on a chain's next balloon to bring its tail, and that can crowd out the drafts in
// which a pinned balloon has one. So it's tried as if the dialogue ended there, and carried on.
pub fn going_on_from_pin(found: Draft, job: WholeJob) -> Draft {
  proved require job.is_sound(), found.answers(job)
  claim result.answers(job)

  speakers = job.speeches.map(speech => speech.speaker)
  agenda = job.agenda()
  for end in reverse ends_to_retry(agenda, job.progress_of(found), speakers, job.pinned_at) {
    ending = opened_draft(job.until(end))
    start = or_unpinned(ending, end, job)
    if start.outlines.size == end { return best_draft(job, start) }
  }

  found
}

// A pin changes which drafts a search keeps, even if it's met. So the draft that the speeches
// before `end` get without pins is used, if it's on them anyway and places more than its rival.
fn or_unpinned(rival: Draft, end: Size, job: WholeJob) -> Draft {
  proved require job.is_sound(), rival.answers(job)
  proved require end <= job.speeches.size
  claim result.answers(job)
  claim result.outlines.size >= rival.outlines.size
  claim if not job.until(end).has_no_pins() and unpinned_draft(job.until(end)) is some(draft) {
    result.outlines.size >= draft.outlines.size
  }

  if rival.outlines.size >= end or job.until(end).has_no_pins() { return rival }
  draft = unpinned_draft(job.until(end)) else return rival
  if draft.outlines.size > rival.outlines.size { draft } else { rival }
}

// The draft that the speeches would get without their pins, if that's on all of them anyway.
fn unpinned_draft(job: WholeJob) -> Draft? {
  proved require job.is_sound()
  claim if result is some(draft) { draft.answers(job) }
  claim if opened_draft(WholeJob { ..job, pinned_at: no_pins(job.speeches.size) }) returns draft {
    if are_met(job.pinned_at, draft.outlines) { identical(result, some(draft)) }
  }

  pinned_at = no_pins(job.speeches.size)
  free = WholeJob { ..job, pinned_at }
  if job.has_blocked_pin() {
    proof met_pins_are_not_blocked(opened_draft(free), free, job)
    return none
  }

  draft = opened_draft(free)
  if are_met(job.pinned_at, draft.outlines) { draft } else { none }
}

// A first speech of one word is placed if a pin could place it.
fn opened_draft(job: WholeJob) -> Draft {
  proved require job.is_sound()
  claim result.answers(job)

  draft = best_draft(job)
  if not draft.outlines.is_empty() or job.speeches.is_empty() or job.pinned_at[0] is not none {
    return draft
  }

  center = pin_for_word(job.panel, job.speeches[0], job.lettering) else return draft
  pinned_at = with_first(center, job.pinned_at)
  best_draft(WholeJob { ..job, pinned_at })
}

// If the speech is one word, a point that it's placed on if it's pinned there, and nothing follows.
pub fn pin_for_word(panel: Panel, speech: Speech, lettering: Lettering) -> Point? {
  proved require speech.speaker < panel.mouths.size

  [word] = speech.words else return none
  find_site(panel, speech.speaker, word.width, lettering, center => {
    not best_draft(WholeJob { panel, speeches: [speech], pinned_at: [center], lettering }).outlines
      .is_empty()
  })
}
