import ./src/samples { frame, lettering, panel_with, says }

const pair = panel_with([Point(200, 550), Point(600, 550)])

test "an exchange gets its balloons, text and tails" {
  layout = lay_out(pair, [says(0, "where were you"), says(1, "out")], lettering)
  expect layout.deferred.is_empty()
  expect layout.balloons.map(balloon => balloon.lines.map(line => line.text()).join("/"))
    == ["where/were you", "out"]
  expect layout.balloons.all(balloon => balloon.outline.tail is not none)
}

test "no dialogue needs no balloons" {
  expect lay_out(pair, [], lettering) == Layout { balloons: [], deferred: [] }
}

test "a speech that doesn't fit takes all later ones with it" {
  speeches = [says(0, "hello"), says(1, "A".repeat(100)), says(0, "oh")]
  layout = lay_out(pair, speeches, lettering)
  expect layout.balloons.size == 1 and layout.deferred == speeches[1..]
}

test "a panel with no room defers everything" {
  panel = each(
    Panel { ..pair, keep_clear: [:rect(frame)] },
    Panel { ..pair, frame: Rect { ..frame, right: 0 } },
  )
  expect lay_out(panel, [says(0, "hi")], lettering)
    == Layout { balloons: [], deferred: [says(0, "hi")] }
}

test "a speech needs a speaker and words" {
  expect lay_out(pair, [says(0, "hi"), says(2, "boo")], lettering) fails :unknown_speaker(1)
  expect lay_out(pair, [says(0, "")], lettering) fails :no_words(0)
  expect "{SpeechError.no_words(3)}" == "speech 3 has no words"
}
