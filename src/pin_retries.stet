// Tries again where pins are known to make a search fall short, for whole speeches or broken ones.
//
// `place` is the caller's way to answer a job without these retries. `go_on` is given an answer to
// part of a job, that part and the job, and adds whatever fits after those balloons.
import ./horizon { ends_to_retry }
import ./job { Job, agenda_for }
import ./pin { next_pinned, no_pins }

// `found` is what `place` gives for the job.
internal fn retry_pins<J: Job>(
  found: J.Answer,
  job: J,
  place: pure fn(J) -> J.Answer,
  go_on: pure fn(J.Answer, J, J) -> J.Answer,
) -> J.Answer {
  proved require job.is_sound(), job.accepts(found)
  claim job.accepts(result) and job.reach_of(result) >= job.reach_of(found)
  claim if job.has_no_pins() { identical(result, found) }
  claim if place(job.with_pins(no_pins(job.speech_count()))) returns free {
    if not job.has_no_pins() and job.is_met_by(free) { job.reach_of(result) >= job.reach_of(free) }
  }

  // A lone speech can only gain by the layout without its pin.
  claim if job.speech_count() == 1 and job.reach_of(result) > job.reach_of(found) {
    spec free = place(job.with_pins(no_pins(job.speech_count())))
    job.is_met_by(free) and job.reach_of(result) == job.reach_of(free)
  }

  if job.has_no_pins() { return found }
  best = retry_unpinned(retry_lost_pins(found, job, place, go_on), job, job, place)

  // What's before a deferred pin is laid out as if the dialogue ended there.
  end = next_pinned(job.pin_points(), job.progress_of(best).started) else return best
  retry_unpinned(best, job.until(end), job, place)
}

// A search counts on a chain's next balloon to bring its tail, and that can crowd out the answers
// in which a pinned speech has one. So it's tried as if the dialogue ended there, and carried on.
internal fn retry_lost_pins<J: Job>(
  found: J.Answer,
  job: J,
  place: pure fn(J) -> J.Answer,
  go_on: pure fn(J.Answer, J, J) -> J.Answer,
) -> J.Answer {
  proved require job.is_sound(), job.accepts(found)
  claim job.accepts(result) and job.reach_of(result) >= job.reach_of(found)
  claim if job.speech_count() == 1 { identical(result, found) }

  var best = copy found
  ends = ends_to_retry(agenda_for(job), job.progress_of(found), job.speakers(), job.pin_points())
  for end in reverse ends {
    if job.progress_of(best).finished >= end { break }
    part = job.until(end)
    start = retry_unpinned(place(part), part, part, place)
    if part.progress_of(start).started == end and part.reach_of(start) > job.reach_of(best) {
      best = go_on(start, part, job)
    }
  }

  best
}

// A pin changes which drafts a search keeps, even if it's met. So the answer that the first part of
// the job gets without pins is used, if it's on them anyway and places more than its rival.
internal fn retry_unpinned<J: Job>(
  rival: J.Answer,
  part: J,
  job: J,
  place: pure fn(J) -> J.Answer,
) -> J.Answer {
  proved require job.accepts(rival), part.starts(job)
  claim job.accepts(result) and job.reach_of(result) >= job.reach_of(rival)
  claim if place(part.with_pins(no_pins(part.speech_count()))) returns free {
    if not part.has_no_pins() and part.is_met_by(free) {
      job.reach_of(result) >= part.reach_of(free)
    }
  }

  claim if job.reach_of(result) > job.reach_of(rival) {
    spec free = place(part.with_pins(no_pins(part.speech_count())))
    not part.has_no_pins() and part.is_met_by(free) and job.reach_of(result) == part.reach_of(free)
  }

  if job.progress_of(rival).finished >= part.speech_count() or part.has_no_pins() { return rival }
  pinned_at = no_pins(part.speech_count())
  free = part.with_pins(pinned_at)

  // An artist may drag a pin across a face, and that shouldn't cost a whole search.
  if part.has_blocked_pin() {
    prove if place(free) returns answer {
      if free.accepts(answer) and part.is_met_by(answer) { part.pinned(answer, free) is none }
    }

    return rival
  }

  answer = part.pinned(place(free), free) else return rival
  if part.reach_of(answer) > job.reach_of(rival) { job.carried(answer, part) } else { rival }
}
