// Shapes and places the speech balloons of a comic panel, so that they read in the right order,
// avoid faces and point to their speakers.
//
// Lengths are whole numbers, in any one unit. x grows to the right, and y downward.

pub module

must not panic

import ./src/draft { Draft, WholeJob }
import ./src/drafter { fullest_draft }
import ./src/geometry
import ./src/outline
import ./src/passage
import ./src/piece { are_consecutive, is_rest, rest_after }
import ./src/pin { are_valid, by_speech, no_pins }
import ./src/plan { BrokenJob }
import ./src/planner { fullest_plan }
import ./src/rules { keep_the_gap, keep_the_rules, tails_end_by_their_speakers }
import ./src/scene
import ./src/wrap { show_in_full }

pub type Shape = geometry.Shape

pub type Coordinate = geometry.Coordinate
pub type Length = geometry.Length
pub type PositiveLength = geometry.PositiveLength
pub type Point = geometry.Point
pub type Rect = geometry.Rect
pub type Oval = geometry.Oval
pub type Quad = geometry.Quad

pub type Direction = scene.Direction
pub type Region = scene.Region
pub type Panel = scene.Panel
pub type Word = scene.Word
pub type Speech = scene.Speech
pub type Lettering = scene.Lettering

pub type Passage = passage.Passage
pub type PassageWord = passage.PassageWord
pub type WordLimit = passage.WordLimit
pub type Breaking = passage.Breaking
pub type Piece = piece.Piece

pub type Pin = pin.Pin
pub type PinError = pin.PinError

pub type Outline = outline.Outline
pub type Tail = outline.Tail
pub type Line = wrap.Line

// The lines run from top to bottom.
pub data Balloon { outline: Outline, lines: List<Line> }

// `balloons[i]` holds speech i. The speeches after those are deferred, and need another panel.
pub data Layout { balloons: List<Balloon>, deferred: List<Speech> }

// `balloons[i]` holds `pieces[i]`. In its lines, a mark is part of the word that it touches.
pub data BrokenLayout { balloons: List<Balloon>, pieces: List<Piece>, deferred: List<Passage> }

// Each holds the speech's position in the dialogue.
pub type SpeechError = unknown_speaker(Size) | no_words(Size)

pub SpeechError is Shown {
  fn text(self) -> Text {
    match self {
      :unknown_speaker(speech) => "the speaker of speech {speech} has no mouth in this panel"
      :no_words(speech) => "speech {speech} has no words"
    }
  }
}

// Places as much of the dialogue as it finds room for. If even the first speech has no room, there
// are no balloons, and trying the same panel again won't help.
export fn lay_out(panel: Panel, speeches: [Speech], lettering: Lettering) -> Layout
    fails SpeechError {
  claim terminates
  claim fails
    == speeches.any(speech => speech.speaker >= panel.mouths.size or speech.words.is_empty())
  claim if succeeds { result.is_right_for(panel, speeches, lettering) }

  check_speeches(speeches, panel)
  layout_of(WholeJob { panel, speeches, pinned_at: no_pins(speeches.size), lettering })
}

// Like `lay_out`, but centers each pinned speech's balloon on its pin, or else defers it.
export fn lay_out_pinned(
  panel: Panel,
  speeches: [Speech],
  lettering: Lettering,
  pins: [Pin],
) -> Layout fails SpeechError | PinError {
  claim terminates
  claim fails
    == (speeches.any(speech => speech.speaker >= panel.mouths.size or speech.words.is_empty())
      or not are_valid(pins, speeches.size))
  claim if succeeds { result.is_right_for(panel, speeches, lettering) }
  claim if succeeds {
    every pin in pins {
      every i, balloon in result.balloons {
        if i == pin.speech { balloon.outline.oval.center == pin.center }
      }
    }
  }

  check_speeches(speeches, panel)
  pinned_at = by_speech(pins, speeches.size)
  layout_of(WholeJob { panel, speeches, pinned_at, lettering })
}

spec fn Layout.is_right_for(self, panel: Panel, speeches: [Speech], lettering: Lettering) -> Bool {
  outlines = @balloons.map(balloon => balloon.outline)
  @balloons.size <= speeches.size
    and @deferred == speeches[@balloons.size..]
    and (every i, balloon in @balloons { balloon.outline.speaker == speeches[i].speaker })
    and keep_the_rules(outlines, panel)
    and keep_the_gap(outlines, panel, lettering.gap)
    and tails_end_by_their_speakers(outlines, panel)
    and every i, balloon in @balloons {
      show_in_full(balloon.lines, speeches[i].words, balloon.outline.oval, lettering)
    }
}

// A speech, whether or not it may be broken.
trait Spoken {
  said_by(self) -> Size
  has_words(self) -> Bool
}

scene.Speech is Spoken {
  fn said_by(self) -> Size { @speaker }
  fn has_words(self) -> Bool { not @words.is_empty() }
}

passage.Passage is Spoken {
  fn said_by(self) -> Size { @speaker }
  fn has_words(self) -> Bool { not @words.is_empty() }
}

fn check_speeches(speeches: [any Spoken], panel: Panel) fails SpeechError {
  for i, speech in speeches {
    if speech.said_by() >= panel.mouths.size { fail :unknown_speaker(i) }
    if not speech.has_words() { fail :no_words(i) }
  }
}

fn layout_of(job: WholeJob) -> Layout {
  proved require job.is_sound()
  claim result.is_right_for(job.panel, job.speeches, job.lettering)
  claim every i, balloon in result.balloons {
    if job.pinned_at[i] is some(center) { balloon.outline.oval.center == center }
  }

  claim result.balloons.map(balloon => balloon.outline) == fullest_draft(job).outlines

  draft = fullest_draft(job)
  Layout { balloons: balloons_of(draft, job), deferred: job.speeches[draft.outlines.size..] }
}

// Like `lay_out`, but breaks speeches into joined balloons, and may defer just the rest of one.
export fn lay_out_broken(
  panel: Panel,
  passages: [Passage],
  lettering: Lettering,
  breaking: Breaking,
) -> BrokenLayout fails SpeechError {
  claim terminates
  claim fails
    == passages.any(speech => speech.speaker >= panel.mouths.size or speech.words.is_empty())
  claim if succeeds { result.is_right_for(panel, passages, lettering, breaking) }

  check_speeches(passages, panel)
  broken_layout_of(BrokenJob {
    panel,
    passages,
    pinned_at: no_pins(passages.size),
    lettering,
    breaking,
  })
}

// Like `lay_out_broken`, but centers each pinned speech's first balloon on its pin, or else defers
// the speech.
export fn lay_out_broken_pinned(
  panel: Panel,
  passages: [Passage],
  lettering: Lettering,
  breaking: Breaking,
  pins: [Pin],
) -> BrokenLayout fails SpeechError | PinError {
  claim terminates
  claim fails
    == (passages.any(speech => speech.speaker >= panel.mouths.size or speech.words.is_empty())
      or not are_valid(pins, passages.size))
  claim if succeeds { result.is_right_for(panel, passages, lettering, breaking) }
  claim if succeeds {
    every pin in pins {
      every i, part in result.pieces {
        if part.speech == pin.speech and part.start == 0 {
          result.balloons[i].outline.oval.center == pin.center
        }
      }
    }
  }

  check_speeches(passages, panel)
  pinned_at = by_speech(pins, passages.size)
  broken_layout_of(BrokenJob { panel, passages, pinned_at, lettering, breaking })
}

spec fn BrokenLayout.is_right_for(
  self,
  panel: Panel,
  passages: [Passage],
  lettering: Lettering,
  breaking: Breaking,
) -> Bool {
  outlines = @balloons.map(balloon => balloon.outline)
  @balloons.size == @pieces.size
    and are_consecutive(@pieces, passages)
    and is_rest(@deferred, @pieces, passages)
    and (every i, part in @pieces {
      Passage { words, is_continued, .. } = passages[part.speech]
      is_inside_sentence = part.end < words.size and not words[part.end - 1].ends_sentence
      part.end - part.start <= breaking.word_limit
        and part.has_mark_before == (is_continued and part.start == 0)
        and part.has_mark_after == (is_inside_sentence and i == @pieces.size - 1)
        and if part.has_mark_after { part.ends_inside_first_sentence(passages) }
    })
    and keep_the_rules(outlines, panel)
    and keep_the_gap(outlines, panel, lettering.gap)
    and tails_end_by_their_speakers(outlines, panel)
    and every i, balloon in @balloons {
      words = balloon.lines.flat_map(line => line.words)
      balloon.outline.speaker == passages[@pieces[i].speech].speaker
        and @pieces[i].reads(words, passages, breaking.mark)
        and show_in_full(balloon.lines, words, balloon.outline.oval, lettering)
    }
}

fn broken_layout_of(job: BrokenJob) -> BrokenLayout {
  proved require job.is_sound()
  claim result.is_right_for(job.panel, job.passages, job.lettering, job.breaking)
  claim every i, part in result.pieces {
    if job.pin_for(part) is some(center) { result.balloons[i].outline.oval.center == center }
  }

  claim result.pieces == fullest_plan(job).script.pieces
  claim result.balloons.map(balloon => balloon.outline) == fullest_plan(job).draft.outlines

  plan = fullest_plan(job)
  BrokenLayout {
    balloons: balloons_of(plan.draft, plan.script.as_job(job)),
    pieces: plan.script.pieces,
    deferred: rest_after(plan.script.pieces, job.passages),
  }
}

fn balloons_of(draft: Draft, job: WholeJob) -> List<Balloon> {
  proved require draft.places(draft.outlines.size, job)
  claim result.map(balloon => balloon.outline) == draft.outlines
  claim every i, balloon in result {
    show_in_full(balloon.lines, job.speeches[i].words, balloon.outline.oval, job.lettering)
  }

  List.filled_by(draft.outlines.size, i => {
    lines = draft.shapes[i].lines(job.speeches[i].words, draft.outlines[i].oval, job.lettering)
    Balloon { outline: draft.outlines[i], lines }
  })
}
