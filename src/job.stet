// What's the same whether speeches are placed whole or broken. src/draft.stet has the job and the
// answer for whole ones, and src/plan.stet has those for broken ones.
import ./geometry { Point }
import ./horizon { Horizon, Progress }
import ./reservation { Agenda }
import ./spots { Effort }

// A dialogue that's to be placed in a panel.
pub trait Job {
  // Balloons for the start of the dialogue.
  type Answer: Copy + Owned

  spec is_sound(self) -> Bool
  spec accepts(self, answer: Self.Answer) -> Bool

  // These have an item for each speech.
  speakers(self) -> List<Size>
  pin_points(self) -> [Point?]

  // As if the dialogue ended before this speech.
  until(self, end: Size) -> Self
    proved require @is_sound(), end <= @pin_points().size

  // The room to hold for its pins.
  agenda(self) -> Agenda
    proved require @is_sound()

  progress_of(self, answer: Self.Answer) -> Progress
    proved require @accepts(answer)

  // Of two answers, the one with the greater reach places more.
  reach_of(self, answer: Self.Answer) -> (Size, Size)
}

pub fn Job.has_no_pins(self) -> Bool { @pin_points().all(pin => pin is none) }

// The answer that gets farthest beyond `start`, with its balloons only packed as tightly as that
// takes. `expected` is how far an earlier try got, if there was one.
pub fn Job.farthest_answer(
  self,
  start: Self.Answer,
  expected: Progress?,
  search: pure fn(Agenda, Effort) -> Self.Answer,
) -> Self.Answer {
  proved require @is_sound(), @accepts(start)

  speakers = @speakers()
  var horizon = Horizon(speakers.size)
  if expected is some(progress) { horizon.plan_trial(@pin_points(), progress) }
  loop {
    decreases horizon.most_searches_left()

    agenda = @until(horizon.end()).agenda()
    var best = copy start
    for effort in Effort.all {
      invariant @accepts(best) and @reach_of(best) >= @reach_of(start)

      if agenda.is_hopeless or @progress_of(best).finished >= agenda.end { break }
      answer = search(agenda, effort)
      if @reach_of(answer) > @reach_of(best) { best = answer }
    }

    if not horizon.moves_on(agenda, @progress_of(best), speakers, @pin_points()) { return best }
  }
}
