import ./test/helpers/samples { large_frame, large_lettering, large_panel, large_speech }

const pair = large_panel([Point(200, 550), Point(600, 550)])

test "an exchange gets its balloons, text and tails" {
  layout =
    lay_out(pair, [large_speech(0, "where were you"), large_speech(1, "out")], large_lettering)
  expect layout.deferred.is_empty()
  expect layout.balloons.map(balloon => balloon.lines.map(line => line.text()).join("/"))
    == ["where/were you", "out"]
  expect layout.balloons.all(balloon => balloon.outline.tail is not none)
}

test "no dialogue needs no balloons" {
  expect lay_out(pair, [], large_lettering) == Layout { balloons: [], deferred: [] }
}

test "a speech that doesn't fit takes all later ones with it" {
  speeches = [large_speech(0, "hello"), large_speech(1, "A".repeat(100)), large_speech(0, "oh")]
  layout = lay_out(pair, speeches, large_lettering)
  expect layout.balloons.size == 1 and layout.deferred == speeches[1..]
}

test "a panel with no room defers everything" {
  panel = each(
    Panel { ..pair, keep_clear: [:rect(large_frame)] },
    Panel { ..pair, frame: Rect { ..large_frame, right: 0 } },
  )
  expect lay_out(panel, [large_speech(0, "hi")], large_lettering)
    == Layout { balloons: [], deferred: [large_speech(0, "hi")] }
}

test "a speech needs a speaker and words" {
  expect lay_out(
    pair,
    [large_speech(0, "hi"), large_speech(2, "boo")],
    large_lettering,
  ) fails :unknown_speaker(1)
  expect lay_out(pair, [large_speech(0, "")], large_lettering) fails :no_words(0)
  expect "{SpeechError.no_words(3)}" == "speech 3 has no words"
}
