// Places a dialogue's speeches whole, and tries again where a search is known to fall short.
import ./draft { Draft, WholeJob }
import ./geometry { Point }
import ./job { Job }
import ./pin { no_pins, with_first }
import ./pin_retries { retry_lost_pins, retry_pins }
import ./scanner { find_site }
import ./scene { Lettering, Panel, Speech }
import ./search { best_draft }

pub fn fullest_draft(job: WholeJob) -> Draft {
  proved require job.is_sound()
  claim result.answers(job)
  claim if job.has_no_pins() { identical(result, draft_before_pin_retries(job)) }
  claim if draft_before_pin_retries(job.with_pins(no_pins(job.speeches.size))) returns free {
    if job.is_met_by(free) { result.outlines.size >= free.outlines.size }
  }

  retry_pins(draft_before_pin_retries(job), job, draft_before_pin_retries, carry_on_draft)
}

// What's tried for each division of a broken dialogue. The other retries are left until every
// division has been searched.
pub fn draft_for_division(job: WholeJob) -> Draft {
  proved require job.is_sound()
  claim result.answers(job)

  retry_lost_pins(best_draft(job), job, draft_before_pin_retries, carry_on_draft)
}

// The draft for the first part of the job, and whatever fits after it.
fn carry_on_draft(start: Draft, _part: WholeJob, job: WholeJob) -> Draft {
  proved require job.is_sound(), start.answers(job)

  best_draft(job, start)
}

// One search, and a retry that places a first speech of one word if a pin could place it.
fn draft_before_pin_retries(job: WholeJob) -> Draft {
  proved require job.is_sound()
  claim result.answers(job)

  draft = best_draft(job)
  if not draft.outlines.is_empty() or job.speeches.is_empty() or job.pinned_at[0] is not none {
    return draft
  }

  center = pin_for_word(job.panel, job.speeches[0], job.lettering) else return draft
  pinned_at = with_first(center, job.pinned_at)
  best_draft(WholeJob { ..job, pinned_at })
}

// If the speech is one word, a point that it's placed on if it's pinned there, and nothing follows.
pub fn pin_for_word(panel: Panel, speech: Speech, lettering: Lettering) -> Point? {
  proved require speech.speaker < panel.mouths.size

  [word] = speech.words else return none
  find_site(panel, speech.speaker, word.width, lettering, center => {
    not best_draft(WholeJob { panel, speeches: [speech], pinned_at: [center], lettering }).outlines
      .is_empty()
  })
}
