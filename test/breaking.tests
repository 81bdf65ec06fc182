// Speeches that are broken into joined balloons, and carried over to the next panel.
import balloons {
  Breaking, BrokenLayout, Panel, Piece, Point, Rect, WordLimit, lay_out, lay_out_broken,
}
import ./helpers/layouts { texts, word_counts }
import ./helpers/proofreader { as_speech, proofread }
import ./helpers/samples {
  face, lettering, mark, panel_of, plan, rect, retort, room, says, unbroken,
}

const inset = panel_of(200, 170, [Point(100, 150)], [rect(0, 112, 200, 170)])

test "a speech that's over the limit breaks at a sentence's end" {
  layout = proofread(room, [says(0, plan), says(1, "Fine.")], 12)
  expect word_counts(layout) == [7, 10, 1] and layout.deferred.is_empty()
  expect layout.pieces.map(piece => piece.speech) == [0, 0, 1]
  expect layout.balloons[1].outline.neck is not none
  expect layout.balloons[..2].count(balloon => balloon.outline.tail is not none) == 1
}

test "speeches that are within the limit, and fit, get the balloons that they do unbroken" {
  passages = [says(0, plan), says(1, "Fine.")]
  pieces = [Piece { speech: 0, start: 0, end: 17 }, Piece { speech: 1, start: 0, end: 1 }]
  unbroken = lay_out(room, pieces.map(piece => as_speech(piece, passages)), lettering)
  expect proofread(room, passages, 17)
    == BrokenLayout { balloons: unbroken.balloons, pieces, deferred: [] }
}

test "an error names the caller's speech, and not a piece" {
  limit = each(12, 17)
  expect proofread(room, [says(0, plan), says(1, "")], limit) fails :no_words(1)
  expect proofread(room, [says(0, plan), says(2, "Fine.")], limit) fails :unknown_speaker(1)
}

test "a sentence that's over the limit breaks evenly" {
  expect word_counts(proofread(room, [says(0, retort)], 16)) == [16]
  expect word_counts(proofread(room, [says(0, retort)], 10)) == [8, 8]
  expect word_counts(proofread(room, [says(0, retort)], 6)) == [5, 5, 6]
}

test "a limit of less than 1 is refused" {
  expect WordLimit.of(each(0, -1)) is none and WordLimit.of(1) == 1
}

test "no dialogue needs no pieces" {
  expect proofread(room, []) == BrokenLayout { balloons: [], pieces: [], deferred: [] }
}

test "a later sentence waits for the next panel" {
  layout = proofread(inset, [says(0, "No. {retort}")], each(25, 10, 1))
  expect texts(layout) == ["No."] and layout.deferred == [says(0, retort)]
}

test "a continued speech begins with the mark, and its later sentences aren't flagged" {
  layout = proofread(inset, [says(0, "No. {retort}", is_continued: true)])
  expect texts(layout) == ["...No."] and layout.balloons[0].lines[0].box.width() == 54
  expect layout.deferred == [says(0, retort)]
}

test "a continued speech has its mark wherever it comes, on its first balloon alone" {
  layout = proofread(room, [says(0, "Go on."), says(1, "and so on. Yes.", is_continued: true)], 3)
  expect texts(layout) == ["Go on.", "...and so on.", "Yes."]
}

test "a speech that's within the limit breaks if that finds it room" {
  (panel, passages) = (panel_of(320, 220, [Point(140, 170)], [face(140, 150)]), [says(0, plan)])
  whole = as_speech(Piece { speech: 0, start: 0, end: 17 }, passages)
  expect lay_out(panel, [whole], lettering).balloons.is_empty()
  expect proofread(panel, passages).deferred.is_empty()
}

test "a monologue fills a panel, and is finished in a few more" {
  set_time_limit(120s)
  var layout = proofread(room, [says(0, plan.repeat(12)), says(1, "Fine.")])
  expect word_counts(layout).sum() >= 68
  expect layout.deferred.size == 2 and layout.deferred[1] == says(1, "Fine.")
  for _ in 0..3 {
    expect not layout.deferred.any(passage => passage.is_continued)
    layout = proofread(room, layout.deferred)
  }

  expect layout.deferred.is_empty()
}

test "only the tail that a broken speech ends up with is judged" {
  crowd = Rect { left: 65, top: 98, right: 440, bottom: 400 }
  panel = panel_of(485, 400, [Point(144, 197), Point(197, 339), Point(391, 282)], [:rect(crowd)])
  passages = [says(1, "Where were you last night? Then who left the light on? {"A".repeat(60)}")]
  expect word_counts(proofread(panel, passages, each(6, 25))).sum() == 11
}

test "as a last resort, a panel ends inside its first sentence" {
  first = proofread(inset, [says(0, retort)])
  expect 11 <= word_counts(first).sum() < 16 and texts(first).join(" ").ends_with("...")
  expect first.deferred.size == 1 and first.deferred[0].is_continued

  second = proofread(inset, first.deferred)
  text = texts(second).join(" ")
  expect second.deferred.is_empty() and text.starts_with("...") and text.ends_with("yours.")
}

test "a word can have a mark at both ends, and one with no room is deferred as it was given" {
  (rest, limit) = ("{"a".repeat(30)} again.", each(25, 1))
  layout = proofread(inset, [says(0, "the {rest}", is_continued: true)], limit)
  expect texts(layout) == ["...the..."] and layout.balloons[0].lines[0].box.width() == 81
  expect layout.deferred == [says(0, rest, is_continued: true)]
  expect proofread(inset, layout.deferred, limit)
    == BrokenLayout { balloons: [], pieces: [], deferred: layout.deferred }
}

test "a first sentence that only fits in pieces needs no mark, and another may follow it" {
  layout =
    proofread(panel_of(320, 220, [Point(150, 160)], [face(150, 140)]), [says(0, "{retort} Go.")])
  expect layout.pieces[0].end < 16 and layout.deferred.is_empty()
}

test "a first word that has no room for a mark can still be placed with the next" {
  layout = proofread(panel_of(200, 300, [Point(100, 295)], []), [
    says(0, "{"a".repeat(18)} b {"c".repeat(30)}"),
  ])
  expect texts(layout) == ["{"a".repeat(18)} b..."]
}

test "a word that a mark would make wider than a length can be is deferred" {
  frame = Rect { left: -1_000_000, top: 0, right: 1_000_000, bottom: 1000 }
  (width, count) = each((1_000_000 - mark.width, 1), (1_000_001 - mark.width, 0))
  var passage = says(0, "wide", is_continued: true)
  passage.words[0].width = width
  layout =
    lay_out_broken(Panel { ..room, frame }, [passage], lettering, Breaking { word_limit: 1, mark })
  expect layout.balloons.size == count and layout.deferred.size == 1 - count
}

test "a speaker who never gets an honest tail has all their words deferred" {
  crowd = Rect { left: 0, top: 120, right: 200, bottom: 400 }
  panel = panel_of(200, 400, [Point(100, 390), Point(100, 130)], [:rect(crowd)])
  expect proofread(panel, [says(0, each(plan, retort))], 10).balloons.is_empty()
}

test "a speech's last word ends a sentence, though it isn't flagged" {
  layout = proofread(inset, [says(0, "Wait for me"), says(0, retort)])
  expect texts(layout) == ["Wait for me"] and layout.deferred == [says(0, retort)]
}

test "a mark isn't counted as a word" {
  layout = proofread(room, [says(0, "have heard all of yours. Go now.", is_continued: true)], 5)
  expect texts(layout) == ["...have heard all of yours.", "Go now."] and layout.deferred.is_empty()
}
