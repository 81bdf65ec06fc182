// Chooses how much of a dialogue each search is given.
//
// A pin on a speech that's deferred mustn't take room from the others. So if a search doesn't get
// to its last pin, the next is run as if the dialogue ended before that. Dropping many pins that
// way would be slow, so a trial checks whether the panel is full before the first of them anyway.
import ./geometry { Point }
import ./pin { next_pinned }
import ./reservation { Agenda }

// A trial has already got as far as `cleared`.
pub type Horizon { limit: Size, trial: Size? = none, cleared: Size = 0 }
  claim if @trial is some(end) { end < @limit }

// How many speeches a search placed any of, and how many it placed all of.
pub data Progress { started: Size, finished: Size }

pub fn Horizon.new(speech_count: Size) -> Horizon { Horizon { limit: speech_count } }

// The next search is of the speeches before this one.
pub fn Horizon.end(self) -> Size { @trial else @limit }

pub spec fn Horizon.most_searches_left(self) -> Int {
  2 * @limit + if @trial is none { 0 } else { 1 }
}

// Makes the next search a trial, which stops at the first pin after the speech that had no room.
pub fn Horizon.plan_trial(edit self, pinned_at: [Point?], progress: Progress) {
  require @limit <= pinned_at.size
  claim @limit == old @limit

  for speech in progress.finished + 1..@limit {
    if pinned_at[speech] is none { continue }
    if speech > @cleared { @trial = speech }
    return
  }
}

// Takes in how far the search of this agenda got, and returns whether another is needed.
pub fn Horizon.moves_on(
  edit self,
  agenda: Agenda,
  progress: Progress,
  speakers: [Size],
  pinned_at: [Point?],
) -> Bool {
  require @limit <= speakers.size, @limit <= pinned_at.size
  require agenda.end == @end()
  claim @limit <= old @limit
  claim if result { @most_searches_left() < (old self).most_searches_left() }

  if @trial.take() is some(end) and not fills_panel(progress, speakers[..end + 1]) {
    @cleared = end
    return true
  }

  @limit = agenda.unreached(progress.started) else return false
  if not agenda.is_hopeless { @plan_trial(pinned_at, progress) }
  true
}

// Each takes several searches. A later pin can only be saved if every pin since the first that was
// lost depends on it, as for their chain's tail.
const most_retries = 2

// Where to try ending the dialogue, for the sake of pinned speeches that a search didn't finish.
// There's no point if a whole speech before them had no room.
pub fn ends_to_retry(
  agenda: Agenda,
  progress: Progress,
  speakers: [Size],
  pinned_at: [Point?],
) -> List<Size> {
  require agenda.end <= speakers.size,
    speakers.size == pinned_at.size,
    progress.finished <= pinned_at.size
  claim every end in result { 0 < end < agenda.end }

  first = next_pinned(pinned_at, progress.finished) else return []
  if progress.started < first and fills_panel(progress, speakers[..first + 1]) { return [] }
  agenda.ends_inside_chains(speakers).filter(end => end > first).first_items(most_retries)
}

// Whether there's no room for all that comes before the last of these speakers' speeches. If just
// that speech's own chain is missing, it may only be for want of the tail that it would bring.
fn fills_panel(progress: Progress, speakers: [Size]) -> Bool {
  require speakers.size > 0

  last = speakers.size - 1
  chain_start = (speakers.find_last_where(speaker => speaker != speakers[last]) else -1) + 1
  progress.finished < last
    and not (progress.finished == chain_start and progress.started == chain_start)
}
