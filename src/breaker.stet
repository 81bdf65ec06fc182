// Chooses where a dialogue's speeches break, and where its panel ends.
import ./division { preferred_breaks }
import ./draft { WholeJob }
import ./drafter { draft_for_division }
import ./explorer { explore }
import ./passage { Passage, WordLimit }
import ./piece { Piece, can_begin, closed, go_on_to, reach }
import ./plan { BrokenJob, Plan, Script }
import ./scene { Speech }

// The preferred division, unless another places more words.
pub fn choose_division(job: BrokenJob) -> Plan {
  proved require job.is_sound()
  claim result.answers(job)

  limit = job.breaking.word_limit
  preferred = place(preferred_pieces(job.passages, limit), job)
  if preferred.finishes(job.passages) { return preferred }

  // A first sentence that's over the limit can already break between any words.
  opening = job.passages[0]
  size = opening.first_sentence_size()
  if size <= limit {
    plan = farther(preferred, explore(job, preferred.progress(job), is_last_resort: false), job)
    if not plan.script.pieces.is_empty() { return plan }
  }

  last_resort = farther(preferred, explore(job, preferred.progress(job), is_last_resort: true), job)

  // Before a panel ends inside it, it gets a quick try, divided as it would be if nothing followed.
  // If that fits, the panel ends there. Without this, `retry_first_sentence` in src/planner.stet
  // would place it too, but only after more searches, which might change the layout.
  if last_resort.reach() < (0, size) and size < opening.words.size {
    alone = place(preferred_pieces([opening.first_sentence()], limit), job)
    if alone.reach() == (0, size) { return alone }
  }

  last_resort
}

// The preferred plan wins a tie. If it stops inside a sentence, its last piece has to change, and
// then it's placed again.
fn farther(preferred: Plan, other: Plan, job: BrokenJob) -> Plan {
  proved require job.is_sound(), preferred.begins(job), other.answers(job)
  claim result.answers(job)

  var plan = copy preferred
  while plan.script.pieces.last() is some(last) and not last.can_end_panel(job.passages) {
    invariant plan.begins(job)
    decreases if plan.answers(job) { 0 } else { plan.script.pieces.size }

    pieces = closed(plan.script.pieces, job.passages)
    if reach(pieces) < other.reach() { return other }
    plan = place(pieces, job)
  }

  if other.reach() > plan.reach() { other } else { plan }
}

fn preferred_pieces(passages: [Passage], limit: WordLimit) -> List<Piece> {
  proved require every passage in passages { passage.words.size > 0 }
  claim can_begin(result, passages, limit) and every piece in result { not piece.has_mark_after }

  var pieces = List<Piece>()
  for speech, passage in passages {
    breaks = preferred_breaks(passage, limit)
    for i in 1..breaks.size {
      invariant go_on_to(pieces, speech, breaks[i - 1], passages, limit)

      pieces.push(Piece(passages, speech, breaks[i - 1], breaks[i]))
    }
  }

  pieces
}

// As many of the pieces as are placed when each is a whole speech.
fn place(pieces: [Piece], job: BrokenJob) -> Plan {
  proved require job.is_sound(), can_begin(pieces, job.passages, job.breaking.word_limit)
  claim result.begins(job)
  claim result.script.pieces.size <= pieces.size
    and result.script.pieces == pieces[..result.script.pieces.size]

  var speeches = List<Speech>()
  for piece in pieces {
    speeches.push(piece.spoken(job.passages, job.breaking.mark) else break)
  }

  pinned_at = pieces[..speeches.size].map(piece => job.pin_for(piece))
  whole = WholeJob { panel: job.panel, speeches, pinned_at, lettering: job.lettering }
  draft = draft_for_division(whole)
  count = draft.outlines.size
  script = Script {
    pieces: pieces[..count],
    speeches: speeches[..count],
    pinned_at: pinned_at[..count],
  }

  // Proving these apart is quicker and steadier.
  prove script.begins(job)
  prove draft.places(count, script.as_job(job))
  Plan { script, draft }
}
