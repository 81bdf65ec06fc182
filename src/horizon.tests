import /test/helpers/samples { large_lettering, large_panel, large_speech }
import ./reservation { Reservation }

// The ends of the searches that are run, if each places as many speeches as `placed` says.
fn searches(speakers: [Size], pinned: [Size], placed: fn(Size) -> Size) -> List<Size> {
  panel = large_panel([Point(400, 590)])
  pinned_at: List<Point?> = List.filled_by(speakers.size, speech => {
    if pinned.has(speech) { Point(400, 30 + 45 * speech) } else { none }
  })

  var horizon = Horizon(speakers.size), ends = List<Size>()
  loop {
    end = horizon.end()
    ends.push(end)
    var agenda = Agenda(end)
    for speech, pin in pinned_at[..end] {
      next =
        Reservation(speech, pin else continue, large_speech(0, "hi"), true, panel, large_lettering)
      agenda.add(next, panel.direction, large_lettering.gap)
    }

    progress = Progress { started: placed(end), finished: placed(end) }
    if not horizon.moves_on(agenda, progress, speakers, pinned_at) { return ends }
  }
}

const turns: List<Size> = [0, 1, 0, 1, 0, 1, 0, 1, 0]

test "one search is enough if it gets to every pin" {
  expect searches(turns, [], _ => 3) == [9]
  expect searches(turns, [0, 2], _ => 3) == [9]
}

test "pins that are beyond a full panel are dropped together" {
  expect searches(turns, [1, 5, 6, 7, 8], _ => 3) == [9, 5]
}

test "pins are dropped one at a time if they were what took the room" {
  expect searches(turns, [5, 6, 7, 8], end => if end > 7 { 3 } else { end }) == [9, 5, 8, 7]
}

test "a panel isn't taken to be full when a chain may only lack its pinned balloon's tail" {
  chain: List<Size> = [1, 0, 0, 0, 1, 0]
  expect searches(chain, [3, 5], end => if end == 5 { 5 } else { 1 }) == [6, 3, 5]
}
