// Finds where a dialogue that's to be broken stops being worth a search.
import ./division { allowed_breaks }
import ./geometry { Length, max_coordinate }
import ./job { Job }
import ./passage { Passage, WordLimit }
import ./plan { BrokenJob }
import ./scanner { could_have_tail }

// The first speech whose chain could have a good tail nowhere, or else the dialogue's size. A
// search would fill the panel with such a chain, in the hope that its next balloon brings the tail.
pub fn end_worth_searching(job: BrokenJob) -> Size {
  proved require job.is_sound()
  claim result <= job.passages.size

  BrokenJob { panel, passages, lettering, .. } = job
  in_reach = speeches_in_reach(job)
  var start: Size = 0, width: Length = max_coordinate
  for i, passage in passages {
    if start >= in_reach { break }  // A search stops before this chain anyway.
    width = min(width, narrowest_piece(passage, job.breaking.word_limit, is_first: i == 0))
    if passages.get(i + 1)?.speaker == passage.speaker { continue }
    if not could_have_tail(panel, passage.speaker, width, lettering) { return start }
    (start, width) = (i + 1, max_coordinate)
  }

  passages.size
}

// How many speeches a search might get to. None gets past words that would cover the whole panel.
fn speeches_in_reach(job: BrokenJob) -> Size {
  var free_area = F64(job.panel.frame.width() * job.panel.frame.height())
  for i, passage in job.passages {
    for word in passage.words {
      free_area -= F64((word.width + 1) * job.lettering.line_height)
    }

    if free_area < 0.0 { return i + 1 }
  }

  job.passages.size
}

// Every piece of the passage has a word that's at least this wide.
fn narrowest_piece(passage: Passage, limit: WordLimit, is_first: Bool) -> Length {
  breaks = allowed_breaks(passage, limit)
  loose_words = if is_first { passage.first_sentence_size() } else { 0 }
  var narrowest: Length = max_coordinate
  for word in passage.words[..loose_words] { narrowest = min(narrowest, word.width) }
  for i in 1..breaks.size {
    var widest: Length = 0
    for word in passage.words[breaks[i - 1]..breaks[i]] { widest = max(widest, word.width) }
    narrowest = min(narrowest, widest)
  }

  narrowest
}
