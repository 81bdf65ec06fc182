// A dialogue that's to be broken, and a way to place the start of it.
import ./division { allowed_breaks }
import ./draft { Draft, WholeJob }
import ./geometry { Length, Point }
import ./horizon { Progress }
import ./job { Job }
import ./passage { Breaking, Passage }
import ./piece { Piece, can_begin, keep_their_order, reach, start_every_speech }
import ./pin { are_met, is_plainly_blocked, next_pinned }
import ./proofs/room { pins_that_are_met_have_room }
import ./reservation { Reservation }
import ./scene { Lettering, Panel, Speech }

pub data BrokenJob {
  panel: read Panel,
  passages: [Passage],
  pinned_at: [Point?],  // One for each passage.
  lettering: Lettering,
  breaking: read Breaking,
}

// The start of a dialogue in pieces, each of which is also given as a speech of its own, with its
// pin.
pub data Script {
  pieces: List<Piece> = [],
  speeches: List<Speech> = [],
  pinned_at: List<Point?> = [],
}

// The draft has a balloon for each of the script's pieces.
pub data Plan { script: Script = Script {}, draft: Draft = Draft.new() }

pub BrokenJob is Job {
  Answer = Plan

  spec fn is_sound(self) -> Bool {
    @pinned_at.size == @passages.size and every passage in @passages {
      passage.speaker < @panel.mouths.size and passage.words.size > 0
    }
  }

  spec fn accepts(self, plan: Plan) -> Bool { plan.answers(self) }

  // Its last passage may be the first few sentences of the other's.
  spec fn starts(self, other: BrokenJob) -> Bool {
    @is_sound()
      and other.is_sound()
      and identical(@panel, other.panel)
      and @lettering == other.lettering
      and @breaking == other.breaking
      and @passages.size <= other.passages.size
      and every i, passage in @passages {
        passage.starts(other.passages[i])
          and (i == @passages.size - 1 or passage == other.passages[i])
          and (other.pinned_at[i] is none or other.pinned_at[i] == @pinned_at[i])
      }
  }

  spec fn is_met_by(self, plan: Plan) -> Bool {
    every speech, pin in @pinned_at {
      if pin is some(center) {
        any i in 0..min(plan.script.pieces.size, plan.draft.outlines.size) {
          plan.script.pieces[i].speech == speech
            and plan.script.pieces[i].start == 0
            and plan.draft.outlines[i].oval.center == center
        }
      }
    }
  }

  fn picture(self) -> read Panel { @panel }
  fn gap(self) -> Length { @lettering.gap }
  fn speakers(self) -> List<Size> { @passages.map(passage => passage.speaker) }
  fn pin_points(self) -> [Point?] { @pinned_at }

  fn until(self, end: Size) -> BrokenJob {
    BrokenJob { ..self, passages: @passages[..end], pinned_at: @pinned_at[..end] }
  }

  fn with_pins(self, pinned_at: [Point?]) -> BrokenJob { BrokenJob { ..self, pinned_at } }

  fn has_blocked_pin(self) -> Bool {
    for i, pin in @pinned_at {
      if pin is some(center)
          and is_plainly_blocked(center, @passages[i].words[0].width, @panel, @lettering) {
        return true
      }
    }

    false
  }

  // It isn't known yet what a pinned balloon will hold, so room is held for its shortest piece.
  fn reservation(self, speech: Size, pin: Point, is_in_chain: Bool) -> Reservation? {
    passage = @passages[speech]
    shortest = if speech == 0 { 1 } else { allowed_breaks(passage, @breaking.word_limit)[1] }
    least = try Piece(@passages, speech, 0, shortest).spoken(@passages, @breaking.mark)
    may_be_joined = is_in_chain or shortest < passage.words.size
    Reservation(speech, pin, least, may_be_joined, @panel, @lettering)
  }

  fn progress_of(self, plan: Plan) -> Progress { plan.progress(self) }
  fn reach_of(self, plan: Plan) -> (Size, Size) { plan.reach() }

  fn carried(self, plan: Plan, _part: BrokenJob) -> Plan {
    claim result.answers(self) and result.script.pieces == plan.script.pieces

    pinned_at = plan.script.pieces.map(piece => @pin_for(piece))
    Plan { ..plan, script: Script { ..plan.script, pinned_at } }
  }

  fn pinned(self, plan: Plan, free: BrokenJob) -> Plan? {
    claim if result is some(same) {
      same.answers(self) and same.script.pieces == plan.script.pieces
    }

    pieces = plan.script.pieces
    pinned_at = List.filled_by(pieces.size, i => @pin_for(pieces[i]))
    proof keep_their_order(pieces, @passages)
    proof start_every_speech(pieces, @passages)
    proof pins_that_are_met_have_room(plan, free, self)
    if next_pinned(@pinned_at, plan.progress(free).started) is not none
        or not are_met(pinned_at, plan.draft.outlines) {
      return none
    }

    Plan { ..plan, script: Script { ..plan.script, pinned_at } }
  }
}

pub fn BrokenJob.is_one_sentence(self) -> Bool {
  @passages is [only] and only.first_sentence_size() == only.words.size
}

// A passage's pin is for its first piece.
pub fn BrokenJob.pin_for(self, piece: Piece) -> Point? {
  proved require piece.speech < @pinned_at.size

  if piece.start == 0 { @pinned_at[piece.speech] } else { none }
}

// The pieces as whole speeches, in the job's panel.
pub fn Script.as_job(self, job: BrokenJob) -> WholeJob {
  WholeJob {
    panel: job.panel,
    speeches: @speeches,
    pinned_at: @pinned_at,
    lettering: job.lettering,
  }
}

pub spec fn Script.begins(self, job: BrokenJob) -> Bool {
  can_begin(@pieces, job.passages, job.breaking.word_limit)
    and @speeches.size == @pieces.size
    and @pinned_at.size == @pieces.size
    and job.pinned_at.size == job.passages.size
    and every i, piece in @pieces {
      @speeches[i].speaker == job.passages[piece.speech].speaker
        and @pinned_at[i] == job.pin_for(piece)
        and piece.reads(@speeches[i].words, job.passages, job.breaking.mark)
    }
}

// Whether the plan keeps every rule, apart from where a panel may end.
pub spec fn Plan.begins(self, job: BrokenJob) -> Bool {
  @script.begins(job)
    and @draft.places(@script.pieces.size, @script.as_job(job))
    and @draft.can_end(job.panel)
}

pub spec fn Plan.answers(self, job: BrokenJob) -> Bool {
  @begins(job) and if @script.pieces.last() is some(last) { last.can_end_panel(job.passages) }
}

pub fn Plan.reach(self) -> (Size, Size) { reach(@script.pieces) }

pub fn Plan.progress(self, job: BrokenJob) -> Progress {
  proved require @begins(job)

  last = @script.pieces.last() else return Progress { started: 0, finished: 0 }
  is_whole = last.end == job.passages[last.speech].words.size
  Progress { started: last.speech + 1, finished: last.speech + if is_whole { 1 } else { 0 } }
}

pub fn Plan.finishes(self, passages: [Passage]) -> Bool {
  last = passages.last() else return true
  @reach() == (passages.size - 1, last.words.size)
}
