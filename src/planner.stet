// Places a dialogue in pieces, and tries again where a search is known to fall short.
import ./breaker { best_plan }
import ./division { allowed_breaks }
import ./drafter { pin_for_word }
import ./geometry { Length, max_coordinate }
import ./passage { Passage, WordLimit }
import ./piece { Piece }
import ./pin { with_first }
import ./plan { Job, Plan }
import ./scene { Speech, Word }

pub fn fullest_plan(job: Job) -> Plan {
  proved require job.is_sound()
  claim result.answers(job)

  part = job.until(first_without_tail(job))
  opened_plan(part).carried(part, job)
}

// The first speech whose chain could have a good tail nowhere, or else the dialogue's size. A
// search would fill the panel with such a chain, in the hope that its next balloon brings the tail.
fn first_without_tail(job: Job) -> Size {
  proved require job.is_sound()
  claim result <= job.passages.size

  Job { panel, passages, lettering, .. } = job
  var free_area = F64(panel.frame.width() * panel.frame.height())
  var start: Size = 0, width: Length = max_coordinate
  for i, passage in passages {
    width = min(width, narrowest_piece(passage, job.breaking.word_limit, is_first: i == 0))
    for said in passage.words { free_area -= F64((said.width + 1) * lettering.line_height) }
    if passages.get(i + 1)?.speaker == passage.speaker { continue }

    // A piece of many lines can have a narrower oval than its widest word has alone, by up to a
    // sixteenth of that word on each side.
    word = Word { text: "", width: width - 2 * (width / 16) }
    least = Speech { speaker: passage.speaker, words: [word] }
    if pin_for_word(panel, least, lettering) is none { return start }

    // No search gets past words that would cover the whole panel.
    if free_area < 0.0 { break }
    (start, width) = (i + 1, max_coordinate)
  }

  passages.size
}

// Every piece of the passage has a word that's at least this wide.
fn narrowest_piece(passage: Passage, limit: WordLimit, is_first: Bool) -> Length {
  breaks = allowed_breaks(passage, limit)
  loose_words = if is_first { passage.first_sentence_size() } else { 0 }
  var narrowest: Length = max_coordinate
  for word in passage.words[..loose_words] { narrowest = min(narrowest, word.width) }
  for i in 1..breaks.size {
    var widest: Length = 0
    for word in passage.words[breaks[i - 1]..breaks[i]] { widest = max(widest, word.width) }
    narrowest = min(narrowest, widest)
  }

  narrowest
}

// It's only empty if no pin could place the first word, with its marks.
fn opened_plan(job: Job) -> Plan {
  proved require job.is_sound()
  claim result.answers(job)

  plan = best_plan(job)
  if not plan.script.pieces.is_empty() or job.passages.is_empty() or job.pins[0] is not none {
    return plan
  }

  // The word needs no mark after it if its sentence can go on, so that's tried first.
  for has_mark_after in [false, true] {
    if has_mark_after and job.passages[0].has_sentence_end(1) { break }
    piece = Piece { ..Piece(job.passages, 0, 0, 1), has_mark_after }
    word = piece.spoken(job.passages, job.breaking.mark) else break
    pins = with_first(pin_for_word(job.panel, word, job.lettering) else continue, job.pins)
    pinned = Job { ..job, pins }
    found = best_plan(pinned)
    if not found.script.pieces.is_empty() { return found.carried(pinned, job) }
  }

  plan
}
