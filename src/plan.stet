// A dialogue that's to be broken, and a way to place the start of it.
import ./geometry { Point }
import ./horizon { Progress }
import ./passage { Breaking, Passage }
import ./piece { Piece, can_begin, keep_their_order, reach }
import ./pin { are_met, is_plainly_blocked, next_pinned }
import ./scene { Lettering, Panel, Speech }
import ./search { Draft }

pub data Job {
  panel: read Panel,
  passages: [Passage],
  pins: [Point?],  // One for each passage.
  lettering: Lettering,
  breaking: read Breaking,
}

// The start of a dialogue in pieces, each of which is also given as a speech of its own, with its
// pin.
pub data Script { pieces: List<Piece> = [], speeches: List<Speech> = [], pins: List<Point?> = [] }

// The draft has a balloon for each of the script's pieces.
pub data Plan { script: Script = Script {}, draft: Draft = Draft.new() }

pub spec fn Job.is_sound(self) -> Bool {
  @pins.size == @passages.size and every passage in @passages {
    passage.speaker < @panel.mouths.size and passage.words.size > 0
  }
}

pub fn Job.has_no_pins(self) -> Bool { @pins.all(pin => pin is none) }

pub fn Job.is_one_sentence(self) -> Bool {
  @passages is [only] and only.first_sentence_size() == only.words.size
}

pub fn Job.has_blocked_pin(self) -> Bool {
  proved require @is_sound()

  for i, pin in @pins {
    if pin is some(center)
        and is_plainly_blocked(center, @passages[i].words[0].width, @panel, @lettering) {
      return true
    }
  }

  false
}

// As if the dialogue ended before this speech.
pub fn Job.until(self, end: Size) -> Job {
  require end <= @passages.size, end <= @pins.size

  Job { ..self, passages: @passages[..end], pins: @pins[..end] }
}

// Whether the other's dialogue begins with this one's, which ends with a sentence, and it asks for
// no pin there that this lacks.
pub spec fn Job.starts(self, other: Job) -> Bool {
  @is_sound()
    and other.is_sound()
    and identical(@panel, other.panel)
    and @lettering == other.lettering
    and @breaking == other.breaking
    and @passages.size <= other.passages.size
    and every i, passage in @passages {
      passage.starts(other.passages[i])
        and (i == @passages.size - 1 or passage == other.passages[i])
        and (other.pins[i] is none or other.pins[i] == @pins[i])
    }
}

// A passage's pin is for its first piece.
pub fn Job.pin_for(self, piece: Piece) -> Point? {
  proved require piece.speech < @pins.size

  if piece.start == 0 { @pins[piece.speech] } else { none }
}

pub spec fn Script.begins(self, job: Job) -> Bool {
  can_begin(@pieces, job.passages, job.breaking.word_limit)
    and @speeches.size == @pieces.size
    and @pins.size == @pieces.size
    and job.pins.size == job.passages.size
    and every i, piece in @pieces {
      @speeches[i].speaker == job.passages[piece.speech].speaker
        and @pins[i] == job.pin_for(piece)
        and piece.reads(@speeches[i].words, job.passages, job.breaking.mark)
    }
}

// Whether the plan keeps every rule, apart from where a panel may end.
pub spec fn Plan.begins(self, job: Job) -> Bool {
  @script.begins(job)
    and @draft.places(@script.pieces.size, @script.speeches, @script.pins, job.panel, job.lettering)
    and @draft.can_end(job.panel)
}

// Whether each pinned speech has a balloon, and its first is on its pin.
pub spec fn Plan.is_on(self, pins: [Point?]) -> Bool {
  every speech, pin in pins {
    if pin is some(center) {
      any i in 0..min(@script.pieces.size, @draft.outlines.size) {
        @script.pieces[i].speech == speech
          and @script.pieces[i].start == 0
          and @draft.outlines[i].oval.center == center
      }
    }
  }
}

pub spec fn Plan.answers(self, job: Job) -> Bool {
  @begins(job) and if @script.pieces.last() is some(last) { last.can_end_panel(job.passages) }
}

// The same pieces and balloons, as a plan for the job that `part` is the start of.
pub fn Plan.carried(self, part: Job, job: Job) -> Plan {
  proved require @answers(part), part.starts(job)
  claim result.answers(job) and result.script.pieces == @script.pieces

  Plan {
    ..self,
    script: Script { ..@script, pins: @script.pieces.map(piece => job.pin_for(piece)) },
  }
}

// The same pieces and balloons, if each of the job's pinned speeches has its first on its pin.
pub fn Plan.pinned(self, free: Job, job: Job) -> Plan? {
  proved require @answers(free), job.is_sound(), identical(free, Job { ..job, pins: free.pins })
  claim if result is some(plan) { plan.answers(job) and plan.script.pieces == @script.pieces }
  claim if @is_on(job.pins) { result is not none }

  pins = List.filled_by(@script.pieces.size, i => job.pin_for(@script.pieces[i]))
  proof keep_their_order(@script.pieces, job.passages)
  if next_pinned(job.pins, @progress(free).started) is not none
      or not are_met(pins, @draft.outlines) {
    return none
  }

  Plan { ..self, script: Script { ..@script, pins } }
}

pub fn Plan.reach(self) -> (Size, Size) { reach(@script.pieces) }

pub fn Plan.progress(self, job: Job) -> Progress {
  proved require @begins(job)

  last = @script.pieces.last() else return Progress { started: 0, finished: 0 }
  is_whole = last.end == job.passages[last.speech].words.size
  Progress { started: last.speech + 1, finished: last.speech + if is_whole { 1 } else { 0 } }
}

pub fn Plan.finishes(self, passages: [Passage]) -> Bool {
  last = passages.last() else return true
  @reach() == (passages.size - 1, last.words.size)
}
