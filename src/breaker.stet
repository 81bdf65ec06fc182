// Chooses where a dialogue's speeches break, and where its panel ends.
import ./division { preferred_breaks }
import ./explorer { explore }
import ./piece { Piece, reach, whole_sentences }
import ./plan { Job, Plan, Script }
import ./scene { Speech }
import ./search { best_draft }

// The preferred division, unless another places more words.
pub fn best_plan(job: Job) -> Plan {
  var preferred = place(preferred_pieces(job), job)
  if preferred.finishes(job) { return preferred }

  other = explore(job)
  while preferred.script.pieces.last() is some(last) and not last.ends_sentence(job.passages) {
    shorter = whole_sentences(preferred.script.pieces, job.passages)
    if reach(shorter) < other.reach() { return other }
    preferred = place(shorter, job)
  }

  if other.reach() > preferred.reach() { other } else { preferred }
}

fn preferred_pieces(job: Job) -> List<Piece> {
  var pieces = List<Piece>()
  for speech, passage in job.passages {
    breaks = preferred_breaks(passage, job.breaking.word_limit)
    for i in 1..breaks.size {
      pieces.push(Piece(job.passages, speech, breaks[i - 1], breaks[i]))
    }
  }

  pieces
}

// As many of the pieces as `lay_out` would place.
fn place(pieces: [Piece], job: Job) -> Plan {
  var speeches = List<Speech>()
  for piece in pieces {
    speeches.push(piece.spoken(job.passages, job.breaking.mark) else break)
  }

  draft = best_draft(job.panel, speeches, job.lettering)
  count = draft.outlines.size
  Plan { script: Script { pieces: pieces[..count], speeches: speeches[..count] }, draft }
}
