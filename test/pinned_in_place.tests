// Artists pin the balloons that they like where they are, to keep them.
import balloons { BrokenLayout, Pin }
import ./helpers/layouts { word_counts }
import ./helpers/proofreader { proofread }
import ./helpers/samples { pin, plan, question, retort, room, says }

// A pin for each speech that has a balloon, where its first one is.
fn pins_in_place(layout: BrokenLayout) -> List<Pin> {
  var pins = List<Pin>()
  for i, piece in layout.pieces {
    if piece.start > 0 { continue }
    pins.push(Pin { speech: piece.speech, center: layout.balloons[i].outline.oval.center })
  }

  pins
}

test "a full panel keeps its words when both speeches are pinned where they are" {
  passages = [says(1, "{plan} Fine. {retort}"), says(0, "{question} {plan} {plan}")]
  pins = [pin(0, 143, 70), pin(1, 258, 170)]
  expect pins_in_place(proofread(room, passages)) == pins
  expect word_counts(proofread(room, passages, 25, pins)).sum() >= 68
}

test "a dialogue that only just fits still does when one speech is pinned where it is" {
  passages = [
    says(1, retort),
    says(0, "We have ten minutes."),
    says(0, plan),
    says(1, "Then who left the light on?"),
    says(0, "Fine."),
  ]

  expect pins_in_place(proofread(room, passages, 8)).has(pin(1, 213, 98))
  expect proofread(room, passages, 8, [pin(1, 213, 98)]).deferred.is_empty()
}
