// Places a dialogue's speeches whole, and tries again where a search is known to fall short.
import ./geometry { Point }
import ./pin { with_first }
import ./scene { Lettering, Panel, Speech }
import ./scout { find_site }
import ./search { Draft, agenda_for, best_draft }

pub fn fullest_draft(
  panel: Panel,
  speeches: [Speech],
  pins: [Point?],
  lettering: Lettering,
) -> Draft {
  proved require pins.size == speeches.size
  proved require speeches.all(speech => speech.speaker < panel.mouths.size)
  claim result.places(result.outlines.size, speeches, pins, panel, lettering)
  claim result.can_end(panel)

  keeping_pins(opened_draft(panel, speeches, pins, lettering), panel, speeches, pins, lettering)
}

// What a search found, or a draft that places more.
//
// A search counts on a chain's next balloon to bring its tail, and that can crowd out the drafts in
// which a pinned balloon has one. So it's tried as if the dialogue ended there, and then carried
// on.
pub fn keeping_pins(
  found: Draft,
  panel: Panel,
  speeches: [Speech],
  pins: [Point?],
  lettering: Lettering,
) -> Draft {
  proved require pins.size == speeches.size
  proved require speeches.all(speech => speech.speaker < panel.mouths.size)
  proved require found.places(found.outlines.size, speeches, pins, panel, lettering)
  proved require found.can_end(panel)
  claim result.places(result.outlines.size, speeches, pins, panel, lettering)
  claim result.can_end(panel)

  speakers = speeches.map(speech => speech.speaker)
  for end in reverse agenda_for(panel, speeches, pins, lettering).ends_inside_chains(speakers) {
    if found.outlines.size >= end { break }
    start = opened_draft(panel, speeches[..end], pins[..end], lettering)
    if start.outlines.size == end { return best_draft(panel, speeches, pins, lettering, start) }
  }

  found
}

// A first speech of one word is placed if a pin could place it.
fn opened_draft(panel: Panel, speeches: [Speech], pins: [Point?], lettering: Lettering) -> Draft {
  proved require pins.size == speeches.size
  proved require speeches.all(speech => speech.speaker < panel.mouths.size)
  claim result.places(result.outlines.size, speeches, pins, panel, lettering)
  claim result.can_end(panel)

  draft = best_draft(panel, speeches, pins, lettering)
  if not draft.outlines.is_empty() or speeches.is_empty() or pins[0] is not none { return draft }
  center = pin_for_word(panel, speeches[0], lettering) else return draft
  best_draft(panel, speeches, with_first(center, pins), lettering)
}

// If the speech is one word, a point that it's placed on if it's pinned there, and nothing follows.
pub fn pin_for_word(panel: Panel, speech: Speech, lettering: Lettering) -> Point? {
  proved require speech.speaker < panel.mouths.size

  [word] = speech.words else return none
  find_site(panel, speech.speaker, word.width, lettering, center => {
    not best_draft(panel, [speech], [center], lettering).outlines.is_empty()
  })
}
