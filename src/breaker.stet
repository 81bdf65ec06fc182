// Chooses where a dialogue's speeches break, and where its panel ends.
import ./division { preferred_breaks }
import ./passage { Breaking, Passage }
import ./piece { Piece, whole_sentences }
import ./scene { Lettering, Panel, Speech }
import ./search { Draft, best_draft }

// The start of a dialogue in pieces, each of which is also given as a speech of its own.
pub data Script { pieces: List<Piece> = [], speeches: List<Speech> = [] }

// The draft has a balloon for each of the script's pieces.
pub data Plan { script: Script = Script {}, draft: Draft = Draft.new() }

pub data Breaker {
  panel: read Panel,
  passages: [Passage],
  lettering: Lettering,
  breaking: read Breaking,
}

pub fn Breaker.best_plan(self) -> Plan {
  var plan = @place(@preferred_pieces())
  while plan.script.pieces.last() is some(last) and not last.ends_sentence(@passages) {
    plan = @place(whole_sentences(plan.script.pieces, @passages))
  }

  plan
}

fn Breaker.preferred_pieces(self) -> List<Piece> {
  var pieces = List<Piece>()
  for speech, passage in @passages {
    breaks = preferred_breaks(passage, @breaking.word_limit)
    for i in 1..breaks.size {
      pieces.push(Piece(@passages, speech, breaks[i - 1], breaks[i]))
    }
  }

  pieces
}

// As many of the pieces as `lay_out` would place.
fn Breaker.place(self, pieces: [Piece]) -> Plan {
  var speeches = List<Speech>()
  for piece in pieces {
    speeches.push(piece.spoken(@passages, @breaking.mark) else break)
  }

  draft = best_draft(@panel, speeches, @lettering)
  count = draft.outlines.size
  Plan { script: Script { pieces: pieces[..count], speeches: speeches[..count] }, draft }
}
