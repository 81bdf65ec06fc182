// Places a dialogue in pieces, and tries again where a search is known to fall short.
import ./breaker { best_plan }
import ./division { allowed_breaks }
import ./drafter { pin_for_word }
import ./explorer { agenda_for, explore }
import ./geometry { Length, max_coordinate }
import ./passage { Passage, WordLimit }
import ./piece { Piece }
import ./pin { with_first }
import ./plan { Job, Plan }
import ./scene { Speech, Word }

// A search counts on a chain's next balloon to bring its tail, and that can crowd out the plans in
// which a pinned speech has one. So it's tried as if the dialogue ended there, and then carried on.
pub fn fullest_plan(job: Job) -> Plan {
  proved require job.is_sound()
  claim result.answers(job)

  var best = searched_plan(job)
  speakers = job.passages.map(passage => passage.speaker)
  for end in reverse agenda_for(job, job.passages.size).ends_inside_chains(speakers) {
    if best.progress(job).finished >= end { break }
    part = job.until(end)
    start = searched_plan(part)
    if start.progress(part).started == end { best = going_on(start, part, best, job) }
  }

  best
}

// The same goes for the first sentence, with or without a pin.
fn searched_plan(job: Job) -> Plan {
  proved require job.is_sound()
  claim result.answers(job)

  plan = prompt_plan(job)
  opening = job.passages.first() else return plan
  size = opening.first_sentence_size()
  if plan.reach() >= (0, size) or (job.passages.size == 1 and size == opening.words.size) {
    return plan
  }

  sentence = [opening.first_sentence()]
  part = Job { ..job, passages: sentence, pins: job.pins[..1] }
  going_on(prompt_plan(part), part, plan, job)
}

// The plan for the start of the job and whatever fits after it, if that start beats its rival.
fn going_on(start: Plan, part: Job, rival: Plan, job: Job) -> Plan {
  proved require start.answers(part), part.starts(job), rival.answers(job)
  claim result.answers(job) and result.reach() >= max(start.reach(), rival.reach())

  if start.reach() <= rival.reach() { return rival }
  longer = job.until(max(first_without_tail(job), part.passages.size))
  kept = start.carried(part, longer)
  explore(longer, kept.progress(longer), is_last_resort: false, start: kept).carried(longer, job)
}

// Spends no time on a chain that can't have a tail.
fn prompt_plan(job: Job) -> Plan {
  proved require job.is_sound()
  claim result.answers(job)

  part = job.until(first_without_tail(job))
  opened_plan(part).carried(part, job)
}

// The first speech whose chain could have a good tail nowhere, or else the dialogue's size. A
// search would fill the panel with such a chain, in the hope that its next balloon brings the tail.
fn first_without_tail(job: Job) -> Size {
  proved require job.is_sound()
  claim result <= job.passages.size

  Job { panel, passages, lettering, .. } = job
  var free_area = F64(panel.frame.width() * panel.frame.height())
  var start: Size = 0, width: Length = max_coordinate
  for i, passage in passages {
    width = min(width, narrowest_piece(passage, job.breaking.word_limit, is_first: i == 0))
    for said in passage.words { free_area -= F64((said.width + 1) * lettering.line_height) }
    if passages.get(i + 1)?.speaker == passage.speaker { continue }

    // A piece of many lines can have a narrower oval than its widest word has alone, by up to a
    // sixteenth of that word on each side.
    word = Word { text: "", width: width - 2 * (width / 16) }
    least = Speech { speaker: passage.speaker, words: [word] }
    if pin_for_word(panel, least, lettering) is none { return start }

    // No search gets past words that would cover the whole panel.
    if free_area < 0.0 { break }
    (start, width) = (i + 1, max_coordinate)
  }

  passages.size
}

// Every piece of the passage has a word that's at least this wide.
fn narrowest_piece(passage: Passage, limit: WordLimit, is_first: Bool) -> Length {
  breaks = allowed_breaks(passage, limit)
  loose_words = if is_first { passage.first_sentence_size() } else { 0 }
  var narrowest: Length = max_coordinate
  for word in passage.words[..loose_words] { narrowest = min(narrowest, word.width) }
  for i in 1..breaks.size {
    var widest: Length = 0
    for word in passage.words[breaks[i - 1]..breaks[i]] { widest = max(widest, word.width) }
    narrowest = min(narrowest, widest)
  }

  narrowest
}

// It's only empty if no pin could place the first word, with its marks.
fn opened_plan(job: Job) -> Plan {
  proved require job.is_sound()
  claim result.answers(job)

  plan = best_plan(job)
  if not plan.script.pieces.is_empty() or job.passages.is_empty() or job.pins[0] is not none {
    return plan
  }

  // The word needs no mark after it if its sentence can go on, so that's tried first.
  for has_mark_after in [false, true] {
    if has_mark_after and job.passages[0].has_sentence_end(1) { break }
    piece = Piece { ..Piece(job.passages, 0, 0, 1), has_mark_after }
    word = piece.spoken(job.passages, job.breaking.mark) else break
    pins = with_first(pin_for_word(job.panel, word, job.lettering) else continue, job.pins)
    pinned = Job { ..job, pins }
    found = best_plan(pinned)
    if not found.script.pieces.is_empty() { return found.carried(pinned, job) }
  }

  plan
}
