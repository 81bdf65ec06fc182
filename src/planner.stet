// Places a dialogue in pieces, and tries again where a search is known to fall short.
//
// These are the steps, in order. Each retry keeps the plan that it's given unless it finds one that
// places more, and it uses the earlier steps for its own tries.
// 1. `end_worth_searching` leaves out a chain that can't have a tail, and all that follows it.
// 2. `choose_division` places the preferred division, or another if that gets farther.
// 3. `retry_first_word` pins the first word, if a search missed the only places for it.
// 4. `retry_first_sentence` places that sentence by itself, if what follows crowded it out.
// 5. `retry_pins` ends the dialogue at a pin that was lost, and then tries without the pins.
import ./breaker { choose_division }
import ./cutoff { end_worth_searching }
import ./division { preferred_breaks }
import ./draft { WholeJob }
import ./drafter { pin_for_word }
import ./explorer { explore }
import ./job { Job }
import ./piece { Piece }
import ./pin { no_pins, with_first }
import ./pin_retries { retry_pins, retry_unpinned }
import ./plan { BrokenJob, Plan }
import ./search { best_draft }

pub fn fullest_plan(job: BrokenJob) -> Plan {
  proved require job.is_sound()
  claim result.answers(job)
  claim if job.has_no_pins() { identical(result, plan_before_pin_retries(job)) }
  claim if lone_sentence_plan(job) returns alone {
    if job.is_one_sentence() { result.reach() <= alone.reach() }
  }

  claim result.reach() >= plan_before_pin_retries(job).reach()
  claim if plan_before_pin_retries(job.with_pins(no_pins(job.passages.size))) returns free {
    if job.is_met_by(free) { result.reach() >= free.reach() }
  }

  retry_pins(plan_before_pin_retries(job), job, plan_before_pin_retries, carry_on_plan)
}

// Steps 1 to 4.
fn plan_before_pin_retries(job: BrokenJob) -> Plan {
  proved require job.is_sound()
  claim result.answers(job)
  claim if job.is_one_sentence() { identical(result, plan_before_sentence_retry(job)) }
  claim if job.passages.size > 0 and not job.is_one_sentence() {
    spec opening = job.passages[0]
    result.reach() >= (0, opening.first_sentence_size())
      or result.reach()
        >= lone_sentence_plan(BrokenJob {
          ..job,
          passages: [opening.first_sentence()],
          pinned_at: job.pinned_at[..1],
        }).reach()
  }

  retry_first_sentence(plan_before_sentence_retry(job), job)
}

// Steps 1 to 3.
fn plan_before_sentence_retry(job: BrokenJob) -> Plan {
  proved require job.is_sound()
  claim result.answers(job)

  part = job.until(end_worth_searching(job))
  job.carried(retry_first_word(choose_division(part), part), part)
}

// A panel only stays empty if no pin could place its first word, with its marks. Nor is anything
// deferred if such a pin lets the preferred division fit.
fn retry_first_word(found: Plan, job: BrokenJob) -> Plan {
  proved require job.is_sound(), found.answers(job)
  claim result.answers(job)

  if found.finishes(job.passages) or job.pinned_at[0] is not none { return found }
  is_empty = found.script.pieces.is_empty()
  if not is_empty and not starts_with_missed_word(job) { return found }

  // The word needs no mark after it if its sentence can go on, so that's tried first.
  may_end_panel = is_empty and not job.passages[0].has_sentence_end(1)
  for has_mark_after in [false, true] {
    if has_mark_after and not may_end_panel { break }
    plan = plan_with_first_word_pinned(job, has_mark_after) else continue
    is_better = if is_empty {
      not plan.script.pieces.is_empty()
    } else {
      plan.finishes(job.passages)
    }

    if is_better { return plan }
  }

  found
}

// Whether the preferred division starts with a lone word that a search has no place for. `lay_out`
// would go on to find that a pin.
fn starts_with_missed_word(job: BrokenJob) -> Bool {
  proved require job.is_sound(), job.passages.size > 0

  BrokenJob { panel, passages, lettering, breaking, .. } = job
  word = Piece(passages, 0, 0, 1).spoken(passages, breaking.mark) else return false
  draft = best_draft(WholeJob { panel, speeches: [word], pinned_at: [none], lettering })
  draft.outlines.is_empty() and preferred_breaks(passages[0], breaking.word_limit)[1] == 1
}

// Returns none if no pin could place the word.
fn plan_with_first_word_pinned(job: BrokenJob, has_mark_after: Bool) -> Plan? {
  proved require job.is_sound(), job.passages.size > 0, job.pinned_at[0] is none
  claim if result is some(plan) { plan.answers(job) }

  piece = Piece { ..Piece(job.passages, 0, 0, 1), has_mark_after }
  word = try piece.spoken(job.passages, job.breaking.mark)
  pinned_at = with_first(try pin_for_word(job.panel, word, job.lettering), job.pinned_at)
  pinned = job.with_pins(pinned_at)
  job.carried(choose_division(pinned), pinned)
}

// The rest of its chain can crowd out a first sentence, with or without a pin. So one that isn't
// placed whole is given all that it would get if nothing followed, and is then carried on. The
// quick try in `choose_division` only covers its preferred division, so this is what keeps it
// whole.
fn retry_first_sentence(found: Plan, job: BrokenJob) -> Plan {
  proved require job.is_sound(), found.answers(job)

  opening = job.passages.first() else return found
  if found.reach() >= (0, opening.first_sentence_size()) or job.is_one_sentence() { return found }
  sentence = [opening.first_sentence()]
  part = BrokenJob { ..job, passages: sentence, pinned_at: job.pinned_at[..1] }
  alone = lone_sentence_plan(part)
  if alone.reach() > found.reach() { carry_on_plan(alone, part, job) } else { found }
}

// What `fullest_plan` comes to for a job of one sentence, where the other retries have nothing to
// try. Calling that would be recursion, which couldn't be proved not to panic.
fn lone_sentence_plan(job: BrokenJob) -> Plan {
  proved require job.is_sound()

  retry_unpinned(plan_before_sentence_retry(job), job, job, plan_before_sentence_retry)
}

// The plan for the first part of the job, and whatever fits after it.
fn carry_on_plan(start: Plan, part: BrokenJob, job: BrokenJob) -> Plan {
  proved require start.answers(part), part.starts(job), part.passages.size > 0
  claim result.answers(job) and result.reach() >= start.reach()

  longer = job.until(max(end_worth_searching(job), part.passages.size))
  kept = longer.carried(start, part)
  job.carried(explore(longer, kept.progress(longer), is_last_resort: false, start: kept), longer)
}
