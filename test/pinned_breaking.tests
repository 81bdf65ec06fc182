// Balloons that are pinned, with breaking.
import balloons { Breaking, PinError, Point, lay_out_broken_pinned }
import ./helpers/layouts { pinned, texts, word_counts }
import ./helpers/proofreader { proofread }
import ./helpers/samples { lettering, mark, pin, plan, question, retort, room, says, says_whole }

test "a pin is for its speech's first balloon, and doesn't change the division" {
  layout =
    proofread(room, [says(0, plan), says(1, "Fine.")], 12, [pin(0, 100, 60), pin(1, 440, 140)])
  expect word_counts(layout) == [7, 10, 1] and layout.deferred.is_empty()
  expect layout.balloons[0].outline.oval.center == Point(100, 60)
  expect layout.balloons[2].outline.oval.center == Point(440, 140)
}

test "an empty list of pins changes nothing" {
  passages = [says(0, plan.repeat(each(1, 6))), says(1, "Fine.")]
  expect lay_out_broken_pinned(room, passages, lettering, Breaking { word_limit: 25, mark }, [])
    == proofread(room, passages)
}

test "a pin that isn't reached takes no room, and isn't carried over" {
  passages = [says(0, plan.repeat(12)), says(1, "Fine.")]
  layout = proofread(room, passages, 25, [pin(1, 400, 70)])
  expect layout == proofread(room, passages) and word_counts(layout).sum() >= 80
  expect layout.deferred.size == 2 and layout.deferred[1] == says(1, "Fine.")
}

test "a pinned speech is broken another way, if its preferred balloon has no room on the pin" {
  layout = proofread(room, [says(0, plan)], 25, [pin(0, 60, 40)])
  expect layout.deferred.is_empty() and word_counts(layout)[0] == 3
}

test "an earlier speech is broken another way, if that makes room for a pin" {
  layout = proofread(room, [says(0, plan), says(1, "Fine.")], 25, [pin(1, 470, 90)])
  expect layout.deferred.is_empty()
}

test "a first sentence breaks between words to get onto its own pin" {
  layout = proofread(room, [says(0, retort)], 25, [pin(0, 50, 30)])
  expect layout.deferred.is_empty() and layout.balloons.size > 1
}

test "a first balloon may have to hold just enough to start higher than a pinned reply" {
  passages = [says(0, plan), says(1, question)]
  layout = proofread(room, passages, 25, [pin(0, 90, 50), pin(1, 440, 44)])
  expect layout.deferred.is_empty()
}

test "a continued speech has its mark on its pin" {
  layout = proofread(room, [says(0, "and so on.", is_continued: true)], 25, [pin(0, 100, 60)])
  expect texts(layout) == ["...and so on."]
}

test "a speech with no room on its pin is deferred whole" {
  passages = [says(0, question), says(1, plan)]
  expect proofread(room, passages, 12, [pin(0, 150, 240)]).deferred == passages
  expect proofread(room, passages, 12, [pin(1, 400, 240)]).deferred == passages[1..]
}

test "a pin needs a speech of its own, however many pieces there are" {
  (passages, limit) = ([says(0, question), says(1, "Out.")], each(25, 1))
  expect proofread(room, passages, limit, [pin(2, 400, 70)]) fails PinError.no_such_speech(2)
  expect proofread(room, passages, limit, [
    pin(1, 400, 70),
    pin(1, 400, 70),
  ]) fails PinError.pinned_twice(1)
  expect proofread(room, [says(0, "")], limit, [pin(2, 400, 70)]) fails :no_words(0)
}

test "with breaking, the first bad pin in the list is reported" {
  passages = [says(0, question), says(1, "Out.")]
  (first, again, stray) = (pin(1, 400, 70), pin(1, 300, 70), pin(5, 100, 60))
  expect proofread(room, passages, 25, [first, again, stray]) fails PinError.pinned_twice(1)
  expect proofread(room, passages, 25, [stray, first, again]) fails PinError.no_such_speech(5)
}

test "a first sentence that fits isn't broken to make room for a later pin" {
  layout = proofread(room, [says(0, question), says(1, "Out.")], 25, [pin(1, 100, 75)])
  expect texts(layout) == [question] and layout.deferred == [says(1, "Out.")]

  halves = [says_whole(0, "Where were"), says_whole(0, "you last night?"), says_whole(1, "Out.")]
  expect pinned(room, halves, [pin(2, 100, 75)]).deferred.is_empty()
}
