// Places a dialogue's speeches whole, and tries again where a search is known to fall short.
import ./geometry { Point }
import ./horizon { ends_to_retry }
import ./pin { are_met, is_plainly_blocked, next_pinned, no_pins, with_first }
import ./proofs/room { placed_balloon_has_room }
import ./scanner { find_site }
import ./scene { Lettering, Panel, Speech }
import ./search { Draft, agenda_for, best_draft }

spec fn are_sound(panel: Panel, speeches: [Speech], pinned_at: [Point?]) -> Bool {
  pinned_at.size == speeches.size
    and every speech in speeches { speech.speaker < panel.mouths.size }
}

pub fn fullest_draft(
  panel: Panel,
  speeches: [Speech],
  pinned_at: [Point?],
  lettering: Lettering,
) -> Draft {
  proved require are_sound(panel, speeches, pinned_at)
  claim result.answers(speeches, pinned_at, panel, lettering)
  claim if pinned_at.all(pin => pin is none) {
    identical(result, opened_draft(panel, speeches, pinned_at, lettering))
  }

  claim if pinned_at.any(pin => pin is not none)
      and unpinned_draft(panel, speeches, pinned_at, lettering) is some(draft) {
    result.outlines.size >= draft.outlines.size
  }

  found = opened_draft(panel, speeches, pinned_at, lettering)
  if pinned_at.all(pin => pin is none) { return found }
  best = going_on_from_pin(found, panel, speeches, pinned_at, lettering)
  whole = or_unpinned(best, speeches.size, panel, speeches, pinned_at, lettering)

  // What's before a deferred pin is laid out as if the dialogue ended there.
  end = next_pinned(pinned_at, whole.outlines.size) else return whole
  or_unpinned(whole, end, panel, speeches, pinned_at, lettering)
}

// A search counts on a chain's next balloon to bring its tail, and that can crowd out the drafts in
// which a pinned balloon has one. So it's tried as if the dialogue ended there, and carried on.
pub fn going_on_from_pin(
  found: Draft,
  panel: Panel,
  speeches: [Speech],
  pinned_at: [Point?],
  lettering: Lettering,
) -> Draft {
  proved require are_sound(panel, speeches, pinned_at),
    found.answers(speeches, pinned_at, panel, lettering)
  claim result.answers(speeches, pinned_at, panel, lettering)

  speakers = speeches.map(speech => speech.speaker)
  agenda = agenda_for(panel, speeches, pinned_at, lettering)
  for end in reverse ends_to_retry(agenda, found.progress(), speakers, pinned_at) {
    ending = opened_draft(panel, speeches[..end], pinned_at[..end], lettering)
    start = or_unpinned(ending, end, panel, speeches, pinned_at, lettering)
    if start.outlines.size == end {
      return best_draft(panel, speeches, pinned_at, lettering, start)
    }
  }

  found
}

// A pin changes which drafts a search keeps, even if it's met. So the draft that the speeches
// before `end` get without pins is used, if it's on them anyway and places more than its rival.
fn or_unpinned(
  rival: Draft,
  end: Size,
  panel: Panel,
  speeches: [Speech],
  pinned_at: [Point?],
  lettering: Lettering,
) -> Draft {
  proved require are_sound(panel, speeches, pinned_at),
    rival.answers(speeches, pinned_at, panel, lettering)
  proved require end <= speeches.size
  claim result.answers(speeches, pinned_at, panel, lettering)
  claim result.outlines.size >= rival.outlines.size
  claim if pinned_at[..end].any(pin => pin is not none)
      and unpinned_draft(panel, speeches[..end], pinned_at[..end], lettering) is some(draft) {
    result.outlines.size >= draft.outlines.size
  }

  if rival.outlines.size >= end or pinned_at[..end].all(pin => pin is none) { return rival }
  draft = unpinned_draft(panel, speeches[..end], pinned_at[..end], lettering) else return rival
  if draft.outlines.size > rival.outlines.size { draft } else { rival }
}

// The draft that the speeches would get without their pins, if that's on all of them anyway.
fn unpinned_draft(
  panel: Panel,
  speeches: [Speech],
  pinned_at: [Point?],
  lettering: Lettering,
) -> Draft? {
  proved require are_sound(panel, speeches, pinned_at)
  claim if result is some(draft) { draft.answers(speeches, pinned_at, panel, lettering) }
  claim if opened_draft(panel, speeches, no_pins(speeches.size), lettering) returns free {
    if are_met(pinned_at, free.outlines) { identical(result, some(free)) }
  }

  // An artist may drag a pin across a face, and that shouldn't cost a whole search.
  for i, pin in pinned_at {
    word = speeches[i].words.first() else continue
    if pin is some(center) and is_plainly_blocked(center, word.width, panel, lettering) {
      prove if opened_draft(panel, speeches, no_pins(speeches.size), lettering) returns free {
        not are_met(pinned_at, free.outlines)
      } by {
        spec free = opened_draft(panel, speeches, no_pins(speeches.size), lettering)
        if i < free.outlines.size {
          placed_balloon_has_room(
            free,
            speeches,
            no_pins(speeches.size),
            panel,
            lettering,
            i,
            word.width,
          )
        }
      }

      return none
    }
  }

  draft = opened_draft(panel, speeches, no_pins(speeches.size), lettering)
  if are_met(pinned_at, draft.outlines) { draft } else { none }
}

// A first speech of one word is placed if a pin could place it.
fn opened_draft(
  panel: Panel,
  speeches: [Speech],
  pinned_at: [Point?],
  lettering: Lettering,
) -> Draft {
  proved require are_sound(panel, speeches, pinned_at)
  claim result.answers(speeches, pinned_at, panel, lettering)

  draft = best_draft(panel, speeches, pinned_at, lettering)
  if not draft.outlines.is_empty() or speeches.is_empty() or pinned_at[0] is not none {
    return draft
  }

  center = pin_for_word(panel, speeches[0], lettering) else return draft
  best_draft(panel, speeches, with_first(center, pinned_at), lettering)
}

// If the speech is one word, a point that it's placed on if it's pinned there, and nothing follows.
pub fn pin_for_word(panel: Panel, speech: Speech, lettering: Lettering) -> Point? {
  proved require speech.speaker < panel.mouths.size

  [word] = speech.words else return none
  find_site(panel, speech.speaker, word.width, lettering, center => {
    not best_draft(panel, [speech], [center], lettering).outlines.is_empty()
  })
}
