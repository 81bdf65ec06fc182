// A dialogue that's to be broken, and a way to place the start of it.
import ./division { allowed_breaks }
import ./draft { Draft, WholeJob }
import ./geometry { Point }
import ./horizon { Progress }
import ./job { Job }
import ./passage { Breaking, Passage }
import ./piece { Piece, can_begin, keep_their_order, reach }
import ./pin { are_met, is_plainly_blocked, next_pinned }
import ./reservation { Agenda, Reservation }
import ./scene { Lettering, Panel, Speech }

pub data BrokenJob {
  panel: read Panel,
  passages: [Passage],
  pinned_at: [Point?],  // One for each passage.
  lettering: Lettering,
  breaking: read Breaking,
}

// The start of a dialogue in pieces, each of which is also given as a speech of its own, with its
// pin.
pub data Script {
  pieces: List<Piece> = [],
  speeches: List<Speech> = [],
  pinned_at: List<Point?> = [],
}

// The draft has a balloon for each of the script's pieces.
pub data Plan { script: Script = Script {}, draft: Draft = Draft.new() }

pub BrokenJob is Job {
  Answer = Plan

  spec fn is_sound(self) -> Bool {
    @pinned_at.size == @passages.size and every passage in @passages {
      passage.speaker < @panel.mouths.size and passage.words.size > 0
    }
  }

  spec fn accepts(self, plan: Plan) -> Bool { plan.answers(self) }

  fn speakers(self) -> List<Size> { @passages.map(passage => passage.speaker) }
  fn pin_points(self) -> [Point?] { @pinned_at }

  fn until(self, end: Size) -> BrokenJob {
    BrokenJob { ..self, passages: @passages[..end], pinned_at: @pinned_at[..end] }
  }

  // It isn't known yet what a pinned balloon will hold, so room is held for its shortest piece.
  fn agenda(self) -> Agenda {
    claim result.end == @passages.size and result.is_for(@panel)

    Agenda.of(@speakers(), @pinned_at, @panel.direction, @lettering.gap, (i, pin, is_in_chain) => {
      shortest = if i == 0 { 1 } else { allowed_breaks(@passages[i], @breaking.word_limit)[1] }
      least = try Piece(@passages, i, 0, shortest).spoken(@passages, @breaking.mark)
      may_be_joined = is_in_chain or shortest < @passages[i].words.size
      Reservation(i, pin, least, may_be_joined, @panel, @lettering)
    })
  }

  fn progress_of(self, plan: Plan) -> Progress { plan.progress(self) }
  fn reach_of(self, plan: Plan) -> (Size, Size) { plan.reach() }
}

pub fn BrokenJob.is_one_sentence(self) -> Bool {
  @passages is [only] and only.first_sentence_size() == only.words.size
}

pub fn BrokenJob.has_blocked_pin(self) -> Bool {
  proved require @is_sound()

  for i, pin in @pinned_at {
    if pin is some(center)
        and is_plainly_blocked(center, @passages[i].words[0].width, @panel, @lettering) {
      return true
    }
  }

  false
}

// Whether the other's dialogue begins with this one's, which ends with a sentence, and it asks for
// no pin there that this lacks.
pub spec fn BrokenJob.starts(self, other: BrokenJob) -> Bool {
  @is_sound()
    and other.is_sound()
    and identical(@panel, other.panel)
    and @lettering == other.lettering
    and @breaking == other.breaking
    and @passages.size <= other.passages.size
    and every i, passage in @passages {
      passage.starts(other.passages[i])
        and (i == @passages.size - 1 or passage == other.passages[i])
        and (other.pinned_at[i] is none or other.pinned_at[i] == @pinned_at[i])
    }
}

// A passage's pin is for its first piece.
pub fn BrokenJob.pin_for(self, piece: Piece) -> Point? {
  proved require piece.speech < @pinned_at.size

  if piece.start == 0 { @pinned_at[piece.speech] } else { none }
}

// The pieces as whole speeches, in the job's panel.
pub fn Script.as_job(self, job: BrokenJob) -> WholeJob {
  WholeJob {
    panel: job.panel,
    speeches: @speeches,
    pinned_at: @pinned_at,
    lettering: job.lettering,
  }
}

pub spec fn Script.begins(self, job: BrokenJob) -> Bool {
  can_begin(@pieces, job.passages, job.breaking.word_limit)
    and @speeches.size == @pieces.size
    and @pinned_at.size == @pieces.size
    and job.pinned_at.size == job.passages.size
    and every i, piece in @pieces {
      @speeches[i].speaker == job.passages[piece.speech].speaker
        and @pinned_at[i] == job.pin_for(piece)
        and piece.reads(@speeches[i].words, job.passages, job.breaking.mark)
    }
}

// Whether the plan keeps every rule, apart from where a panel may end.
pub spec fn Plan.begins(self, job: BrokenJob) -> Bool {
  @script.begins(job)
    and @draft.places(@script.pieces.size, @script.as_job(job))
    and @draft.can_end(job.panel)
}

// Whether each pinned speech has a balloon, and its first is on its pin.
pub spec fn Plan.is_on(self, pinned_at: [Point?]) -> Bool {
  every speech, pin in pinned_at {
    if pin is some(center) {
      any i in 0..min(@script.pieces.size, @draft.outlines.size) {
        @script.pieces[i].speech == speech
          and @script.pieces[i].start == 0
          and @draft.outlines[i].oval.center == center
      }
    }
  }
}

pub spec fn Plan.answers(self, job: BrokenJob) -> Bool {
  @begins(job) and if @script.pieces.last() is some(last) { last.can_end_panel(job.passages) }
}

// The same pieces and balloons, as a plan for the job that `part` is the start of.
pub fn Plan.carried(self, part: BrokenJob, job: BrokenJob) -> Plan {
  proved require @answers(part), part.starts(job)
  claim result.answers(job) and result.script.pieces == @script.pieces

  Plan {
    ..self,
    script: Script { ..@script, pinned_at: @script.pieces.map(piece => job.pin_for(piece)) },
  }
}

// The same pieces and balloons, if each of the job's pinned speeches has its first on its pin.
pub fn Plan.pinned(self, free: BrokenJob, job: BrokenJob) -> Plan? {
  proved require @answers(free),
    job.is_sound(),
    identical(free, BrokenJob { ..job, pinned_at: free.pinned_at })
  claim if result is some(plan) { plan.answers(job) and plan.script.pieces == @script.pieces }
  claim if @is_on(job.pinned_at) { result is not none }

  pinned_at = List.filled_by(@script.pieces.size, i => job.pin_for(@script.pieces[i]))
  proof keep_their_order(@script.pieces, job.passages)
  if next_pinned(job.pinned_at, @progress(free).started) is not none
      or not are_met(pinned_at, @draft.outlines) {
    return none
  }

  Plan { ..self, script: Script { ..@script, pinned_at } }
}

pub fn Plan.reach(self) -> (Size, Size) { reach(@script.pieces) }

pub fn Plan.progress(self, job: BrokenJob) -> Progress {
  proved require @begins(job)

  last = @script.pieces.last() else return Progress { started: 0, finished: 0 }
  is_whole = last.end == job.passages[last.speech].words.size
  Progress { started: last.speech + 1, finished: last.speech + if is_whole { 1 } else { 0 } }
}

pub fn Plan.finishes(self, passages: [Passage]) -> Bool {
  last = passages.last() else return true
  @reach() == (passages.size - 1, last.words.size)
}
