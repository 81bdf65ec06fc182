// A dialogue that's to be broken, and a way to place the start of it.
import ./passage { Breaking, Passage }
import ./piece { Piece, reach }
import ./scene { Lettering, Panel, Speech }
import ./search { Draft }

pub data Job {
  panel: read Panel,
  passages: [Passage],
  lettering: Lettering,
  breaking: read Breaking,
}

// The start of a dialogue in pieces, each of which is also given as a speech of its own.
pub data Script { pieces: List<Piece> = [], speeches: List<Speech> = [] }

// The draft has a balloon for each of the script's pieces.
pub data Plan { script: Script = Script {}, draft: Draft = Draft.new() }

pub fn Plan.reach(self) -> (Size, Size) { reach(@script.pieces) }

pub fn Plan.finishes(self, job: Job) -> Bool {
  last = job.passages.last() else return true
  @reach() == (job.passages.size - 1, last.words.size)
}
