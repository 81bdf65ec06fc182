// Places a dialogue in pieces, and tries again where a search is known to fall short.
import ./breaker { best_plan }
import ./division { allowed_breaks, preferred_breaks }
import ./draft { WholeJob }
import ./drafter { pin_for_word }
import ./explorer { explore }
import ./geometry { Length, max_coordinate }
import ./job { Job }
import ./passage { Passage, WordLimit }
import ./piece { Piece }
import ./pin { no_pins, with_first }
import ./pin_retries { retry_pins, retry_unpinned }
import ./plan { BrokenJob, Plan }
import ./scanner { could_have_tail }
import ./search { best_draft }

pub fn fullest_plan(job: BrokenJob) -> Plan {
  proved require job.is_sound()
  claim result.answers(job)
  claim if job.has_no_pins() { identical(result, searched_plan(job)) }
  claim if sentence_plan(job) returns alone {
    if job.is_one_sentence() { result.reach() <= alone.reach() }
  }

  claim result.reach() >= searched_plan(job).reach()
  claim if searched_plan(job.with_pins(no_pins(job.passages.size))) returns free {
    if job.is_met_by(free) { result.reach() >= free.reach() }
  }

  retry_pins(searched_plan(job), job, searched_plan, going_on)
}

// The rest of its chain can crowd out a first sentence too, with or without a pin. So one that
// isn't placed whole is tried by itself, and carried on.
fn searched_plan(job: BrokenJob) -> Plan {
  proved require job.is_sound()
  claim result.answers(job)
  claim if job.is_one_sentence() { identical(result, prompt_plan(job)) }
  claim if job.passages.size > 0 and not job.is_one_sentence() {
    spec opening = job.passages[0]
    result.reach() >= (0, opening.first_sentence_size())
      or result.reach()
        >= sentence_plan(BrokenJob {
          ..job,
          passages: [opening.first_sentence()],
          pinned_at: job.pinned_at[..1],
        }).reach()
  }

  plan = prompt_plan(job)
  opening = job.passages.first() else return plan
  if plan.reach() >= (0, opening.first_sentence_size()) or job.is_one_sentence() { return plan }
  sentence = [opening.first_sentence()]
  part = BrokenJob { ..job, passages: sentence, pinned_at: job.pinned_at[..1] }
  alone = sentence_plan(part)
  if alone.reach() > plan.reach() { going_on(alone, part, job) } else { plan }
}

// What `fullest_plan` comes to for a job of one sentence, which has no shorter one to try.
fn sentence_plan(job: BrokenJob) -> Plan {
  proved require job.is_sound()

  retry_unpinned(prompt_plan(job), job, job, prompt_plan)
}

// The plan for the first part of the job, and whatever fits after it.
fn going_on(start: Plan, part: BrokenJob, job: BrokenJob) -> Plan {
  proved require start.answers(part), part.starts(job), part.passages.size > 0
  claim result.answers(job) and result.reach() >= start.reach()

  longer = job.until(max(first_without_tail(job), part.passages.size))
  kept = longer.carried(start, part)
  job.carried(explore(longer, kept.progress(longer), is_last_resort: false, start: kept), longer)
}

// Spends no time on a chain that can't have a tail.
fn prompt_plan(job: BrokenJob) -> Plan {
  proved require job.is_sound()
  claim result.answers(job)

  part = job.until(first_without_tail(job))
  job.carried(opened_plan(part), part)
}

// The first speech whose chain could have a good tail nowhere, or else the dialogue's size. A
// search would fill the panel with such a chain, in the hope that its next balloon brings the tail.
fn first_without_tail(job: BrokenJob) -> Size {
  proved require job.is_sound()
  claim result <= job.passages.size

  BrokenJob { panel, passages, lettering, .. } = job
  var free_area = F64(panel.frame.width() * panel.frame.height())
  var start: Size = 0, width: Length = max_coordinate
  for i, passage in passages {
    width = min(width, narrowest_piece(passage, job.breaking.word_limit, is_first: i == 0))
    for said in passage.words { free_area -= F64((said.width + 1) * lettering.line_height) }
    if passages.get(i + 1)?.speaker == passage.speaker { continue }
    if not could_have_tail(panel, passage.speaker, width, lettering) { return start }

    // No search gets past words that would cover the whole panel.
    if free_area < 0.0 { break }
    (start, width) = (i + 1, max_coordinate)
  }

  passages.size
}

// Every piece of the passage has a word that's at least this wide.
fn narrowest_piece(passage: Passage, limit: WordLimit, is_first: Bool) -> Length {
  breaks = allowed_breaks(passage, limit)
  loose_words = if is_first { passage.first_sentence_size() } else { 0 }
  var narrowest: Length = max_coordinate
  for word in passage.words[..loose_words] { narrowest = min(narrowest, word.width) }
  for i in 1..breaks.size {
    var widest: Length = 0
    for word in passage.words[breaks[i - 1]..breaks[i]] { widest = max(widest, word.width) }
    narrowest = min(narrowest, widest)
  }

  narrowest
}

// It's only empty if no pin could place the first word, with its marks. Nor does it defer anything
// if such a pin lets the preferred division fit.
fn opened_plan(job: BrokenJob) -> Plan {
  proved require job.is_sound()
  claim result.answers(job)

  plan = best_plan(job)
  if plan.finishes(job.passages) or job.pinned_at[0] is not none { return plan }
  if not plan.script.pieces.is_empty() { return preferred_on_pin(job) else plan }

  // The word needs no mark after it if its sentence can go on, so that's tried first.
  for has_mark_after in [false, true] {
    if has_mark_after and job.passages[0].has_sentence_end(1) { break }
    piece = Piece { ..Piece(job.passages, 0, 0, 1), has_mark_after }
    word = piece.spoken(job.passages, job.breaking.mark) else break
    pinned_at =
      with_first(pin_for_word(job.panel, word, job.lettering) else continue, job.pinned_at)
    pinned = BrokenJob { ..job, pinned_at }
    found = best_plan(pinned)
    if not found.script.pieces.is_empty() { return job.carried(found, pinned) }
  }

  plan
}

// If the preferred division starts with a lone word that a search misses, `lay_out` would find that
// a pin. This is the plan with that pin, if it has the whole dialogue.
fn preferred_on_pin(job: BrokenJob) -> Plan? {
  proved require job.is_sound(), job.passages.size > 0, job.pinned_at[0] is none
  claim if result is some(plan) { plan.answers(job) }

  BrokenJob { panel, passages, lettering, breaking, .. } = job
  word = try Piece(passages, 0, 0, 1).spoken(passages, breaking.mark)
  if not best_draft(WholeJob { panel, speeches: [word], pinned_at: [none], lettering }).outlines
        .is_empty()
      or preferred_breaks(passages[0], breaking.word_limit)[1] > 1 {
    return none
  }

  pinned = BrokenJob {
    ..job,
    pinned_at: with_first(try pin_for_word(panel, word, lettering), job.pinned_at),
  }

  plan = best_plan(pinned)
  if plan.finishes(passages) { job.carried(plan, pinned) } else { none }
}
