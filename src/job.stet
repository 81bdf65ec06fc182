// What's the same whether speeches are placed whole or broken. src/draft.stet has the job and the
// answer for whole ones, and src/plan.stet has those for broken ones.
import ./geometry { Length, Point }
import ./horizon { Horizon, Progress }
import ./reservation { Agenda, Reservation }
import ./scene { Panel }
import ./spots { Effort }

// A dialogue that's to be placed in a panel.
pub trait Job {
  // Balloons for the start of the dialogue.
  type Answer: Copy + Owned

  spec is_sound(self) -> Bool
  spec accepts(self, answer: Self.Answer) -> Bool

  // Whether the other's dialogue begins with this one's, and asks for no pin there that this lacks.
  spec starts(self, other: Self) -> Bool

  // Whether each pinned speech has a balloon, and its first is on its pin.
  spec is_met_by(self, answer: Self.Answer) -> Bool

  picture(self) -> read Panel
  gap(self) -> Length

  // These have an item for each speech.
  speakers(self) -> List<Size>
  pin_points(self) -> [Point?]

  // As if the dialogue ended before this speech.
  until(self, end: Size) -> Self
    proved require @is_sound(), end <= @pin_points().size

  with_pins(self, pinned_at: [Point?]) -> Self

  // Whether a pin is where its speech's first word plainly has no room.
  has_blocked_pin(self) -> Bool
    proved require @is_sound()

  // The room to hold for a pinned speech, or none if it has nothing that could be placed. It's in a
  // chain if its speaker has the line before or after it.
  reservation(self, speech: Size, pin: Point, is_in_chain: Bool) -> Reservation?
    proved require @is_sound(), speech < @pin_points().size
    claim if result is some(held) { held.speech == speech and held.is_for(@picture()) }

  progress_of(self, answer: Self.Answer) -> Progress
    proved require @accepts(answer)

  // Of two answers, the one with the greater reach places more.
  reach_of(self, answer: Self.Answer) -> (Size, Size)

  // The same balloons as an answer to this job, given one to its first part.
  carried(self, answer: Self.Answer, part: Self) -> Self.Answer
    proved require part.accepts(answer), part.starts(self)

  // The same, given one to this job with other pins. It's none if this job's pins aren't all met.
  pinned(self, answer: Self.Answer, free: Self) -> Self.Answer?
    proved require @is_sound(), free.accepts(answer), identical(free, @with_pins(free.pin_points()))
    claim (result is not none) == @is_met_by(answer)
    claim if @is_met_by(answer) { not @has_blocked_pin() }
}

pub fn Job.speech_count(self) -> Size { @pin_points().size }
pub fn Job.has_no_pins(self) -> Bool { @pin_points().all(pin => pin is none) }

internal fn agenda_for<J: Job>(job: J) -> Agenda {
  proved require job.is_sound()
  claim result.end == job.speech_count() and result.is_for(job.picture())

  speakers = job.speakers()
  var agenda = Agenda(job.speech_count())
  for speech, point in job.pin_points() {
    if agenda.is_hopeless { break }
    pin = point else continue
    is_in_chain = [speech - 1, speech + 1].any(other => speakers.get(other) == speakers[speech])
    next = job.reservation(speech, pin, is_in_chain) else continue
    agenda.add(next, job.picture().direction, job.gap())
  }

  agenda
}

// The answer that gets farthest beyond `start`, with its balloons only packed as tightly as that
// takes. `expected` is how far an earlier try got, if there was one. `search` is given the job
// and `start` along with each agenda and effort to try.
internal fn farthest_answer<J: Job>(
  job: J,
  start: J.Answer,
  expected: Progress?,
  search: pure fn(J, Agenda, Effort, J.Answer) -> J.Answer,
) -> J.Answer {
  proved require job.is_sound(), job.accepts(start)
  claim job.accepts(result) and job.reach_of(result) >= job.reach_of(start)

  speakers = job.speakers()
  var horizon = Horizon(job.speech_count())
  if expected is some(progress) { horizon.plan_trial(job.pin_points(), progress) }
  loop {
    decreases horizon.most_searches_left()

    agenda = agenda_for(job.until(horizon.end()))
    var best = copy start
    for effort in Effort.all {
      if agenda.is_hopeless or job.progress_of(best).finished >= agenda.end { break }
      answer = search(job, agenda, effort, start)
      if job.reach_of(answer) > job.reach_of(best) { best = answer }
    }

    if not horizon.moves_on(agenda, job.progress_of(best), speakers, job.pin_points()) {
      return best
    }
  }
}
