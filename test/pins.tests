// Balloons that are pinned, without breaking.
import balloons { Layout, Panel, Pin, PinError, Point, lay_out }
import ./helpers/layouts { pinned }
import ./helpers/samples { exchange, lettering, pin, question, room, says_whole }

fn centers(layout: Layout) -> List<Point> {
  layout.balloons.map(balloon => balloon.outline.oval.center)
}

test "a pinned balloon is centered on its pin, and has a tail" {
  layout = pinned(room, [says_whole(0, question)], [pin(0, 100, 60)])
  expect centers(layout) == [Point(100, 60)] and layout.balloons[0].outline.tail is not none
}

test "with no pins, a layout is as it was" {
  layout = pinned(room, [says_whole(0, question)], [])
  expect centers(layout) == [Point(150, 116)]
  expect layout == lay_out(room, [says_whole(0, question)], lettering)
}

test "a reply is pinned" {
  expect pinned(room, exchange, [pin(1, 400, 70)]).deferred.is_empty()
}

test "a question is pinned, reading from right to left" {
  panel = Panel { ..room, direction: :right_to_left }
  expect pinned(panel, [says_whole(1, question), says_whole(0, "Out.")], [pin(0, 430, 60)]).deferred
    .is_empty()
}

test "a pinned chain is joined and has one tail, in whichever order its pins come" {
  speeches = [says_whole(0, "No."), says_whole(0, question), says_whole(1, "Out.")]
  pins = [pin(0, 60, 40), pin(1, 170, 110)]
  layout = pinned(room, speeches, pins)
  expect layout.deferred.is_empty() and layout.balloons[1].outline.neck is not none
  expect layout.balloons[..2].count(balloon => balloon.outline.tail is not none) == 1
  expect pinned(room, speeches, pins.reversed()) == layout
}

test "a chain may start on a pin from which no tail can reach its speaker" {
  (speeches, pins) = ([says_whole(0, "No."), says_whole(0, "Never.")], [pin(0, 480, 215)])
  expect pinned(room, speeches[..1], pins).balloons.is_empty()
  expect pinned(room, [speeches[0], says_whole(1, "Out.")], pins).balloons.is_empty()
  expect pinned(room, speeches, pins).balloons.map(balloon => balloon.outline.tail is none)
    == [true, false]
}

test "a finished layout can be pinned as it is" {
  speeches = List.filled_by(6, i => exchange[i % 2])
  points = [(150, 98), (400, 98), (240, 157), (346, 152), (285, 232), (484, 216)].map(
    ((x, y)) => Point(x, y)
  )
  expect centers(lay_out(room, speeches, lettering)) == points

  pins = List.filled_by(6, speech => Pin { speech, center: points[speech] })
  expect centers(pinned(room, speeches, pins)) == points
}

test "a balloon by the frame's edge takes a shape that fits there" {
  tight = each(pin(0, 200, 28), pin(0, 42, 100))
  expect pinned(room, [says_whole(0, question)], [tight]).deferred.is_empty()
}

test "a short speech grows tall enough to be read before a longer one that's pinned level with it" {
  speeches = [says_whole(0, "Out."), says_whole(1, question)]
  expect pinned(room, speeches, [pin(0, 100, 60), pin(1, 400, 60)]).deferred.is_empty()
}

test "a speech with no room on its pin is deferred, and not put near it" {
  hopeless =
    each(pin(0, 150, 240), pin(0, 150, 180), pin(0, 6, 6), pin(0, 600, 60), pin(0, -1_000_000, 0))
  expect pinned(room, exchange, [hopeless]) == Layout { balloons: [], deferred: exchange }
}

test "a pinned balloon needs a line's height of room for its tail" {
  // The face starts at 190, and the flattest oval reaches 15 below its center.
  expect pinned(room, [says_whole(0, "Out.")], [pin(0, 150, 157)]).deferred.is_empty()
  expect pinned(room, [says_whole(0, "Out.")], [pin(0, 150, 158)]).balloons.is_empty()
}

test "of two pins that clash, the earlier speech's is kept" {
  clashing = each(pin(1, 200, 120), pin(1, 400, 30))
  expect centers(pinned(room, exchange, [clashing, pin(0, 200, 120)])) == [Point(200, 120)]
}

test "earlier balloons make room for a pin, even one that's where they would be" {
  for y in 40..=140 by 20 {
    for x in 120..=480 by 30 {
      expect pinned(room, exchange, [pin(1, x, y)]).deferred.is_empty()
    }
  }
}

test "a pin on a speech that's deferred takes no room from those before it" {
  speeches = List.filled_by(6, i => exchange[i % 2])

  // It's on a face, or outside the frame, or there's no room for five balloons before it.
  unreached = each(pin(5, 400, 240), pin(5, 600, 60), pin(5, 300, 30))
  layout = pinned(room, speeches, [unreached])
  expect layout.balloons == lay_out(room, speeches[..5], lettering).balloons
  expect layout.deferred == speeches[5..]
}

test "a pin needs a speech of its own" {
  expect pinned(room, exchange, [pin(2, 400, 70)]) fails PinError.no_such_speech(2)
  expect pinned(room, exchange, [pin(-1, 400, 70)]) fails PinError.no_such_speech(-1)
  expect pinned(room, [], [pin(0, 400, 70)]) fails PinError.no_such_speech(0)
  expect pinned(room, exchange, [
    pin(1, 400, 70),
    pin(0, 100, 60),
    pin(1, each(400, 300), 70),
  ]) fails PinError.pinned_twice(1)
  expect "{PinError.no_such_speech(2)}" == "there's no speech 2 to pin"
  expect "{PinError.pinned_twice(1)}" == "speech 1 has more than one pin"
}

test "a bad speech is reported before a bad pin" {
  expect pinned(room, [says_whole(0, "")], [pin(2, 400, 70)]) fails :no_words(0)
  expect pinned(room, [says_whole(2, "Boo.")], [pin(0, 400, 70)]) fails :unknown_speaker(0)
}

test "the first bad pin in the list is reported" {
  (first, again, stray) = (pin(1, 400, 70), pin(1, 300, 70), pin(5, 100, 60))
  expect pinned(room, exchange, [first, again, stray]) fails PinError.pinned_twice(1)
  expect pinned(room, exchange, [stray, first, again]) fails PinError.no_such_speech(5)
}

test "a silent mouth in no region is kept clear of a pin" {
  (speeches, pins) = ([says_whole(0, "Out.")], [pin(0, 200, 100)])
  with_bystander = Panel { ..room, mouths: room.mouths + [Point(205, 100)] }
  expect centers(pinned(room, speeches, pins)) == [Point(200, 100)]
  expect pinned(with_bystander, speeches, pins).deferred == speeches
  expect pinned(with_bystander, speeches, []).deferred.is_empty()
}
