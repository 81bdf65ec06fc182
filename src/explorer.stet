// Looks for the division that places the most words.
//
// It goes through a passage's breaks in order, and keeps the cheapest few ways to get as far as
// each. So divisions that start alike share their work, and what's beyond the panel costs nothing.
import ./division { allowed_breaks }
import ./draft { Draft, Turn }
import ./horizon { Progress }
import ./job { Job, farthest_answer }
import ./piece { Piece, go_on_to }
import ./plan { BrokenJob, Plan, Script }
import ./reservation { Agenda }
import ./rules { have_good_tails }
import ./search { Search }
import ./spots { Effort }

// Only packs the balloons as tightly as it takes to get farthest. As a last resort, the first
// sentence may break between any words, and the panel may end inside it. `expected` is how far the
// preferred division got. The balloons of `start` stay where they are.
pub fn explore(
  job: BrokenJob,
  expected: Progress,
  is_last_resort: Bool,
  start: Plan = Plan {},
) -> Plan {
  proved require job.is_sound(), job.passages.size > 0, start.answers(job)
  claim result.answers(job) and result.reach() >= start.reach()

  farthest_answer(job, start, expected, (same_job, agenda, effort, same_start) => {
    plan_at_effort(same_job, agenda, effort, same_start, is_last_resort)
  })
}

fn plan_at_effort(
  job: BrokenJob,
  agenda: Agenda,
  effort: Effort,
  start: Plan,
  is_last_resort: Bool,
) -> Plan {
  proved require job.is_sound(), start.answers(job)
  proved require 0 < agenda.end <= job.passages.size, agenda.is_for(job.panel)
  claim result.answers(job)

  if start.script.pieces.last()?.has_mark_after == true { return start }
  loose_words = if is_last_resort { job.passages[0].first_sentence_size() } else { 0 }
  Explorer { job, agenda, effort, loose_words }.run(start)
}

// The dialogue may break, and the panel may end, between any of its first `loose_words` words.
type Explorer { job: BrokenJob, agenda: read Agenda, effort: Effort, loose_words: Size }
  claim @job.is_sound() and @job.passages.size > 0
  claim @agenda.end <= @job.passages.size and @agenda.is_for(@job.panel)
  claim @loose_words <= @job.passages[0].words.size
  claim every i in 0..@loose_words - 1 { not @job.passages[0].words[i].ends_sentence }

// One way to divide the dialogue as far as `at` words into a passage, and its drafts, with the
// cheapest first.
data Branch { script: Script, drafts: List<Draft>, at: Size }

spec fn Branch.begins(self, job: BrokenJob) -> Bool {
  @script.begins(job)
    and @drafts.size > 0
    and (every draft in @drafts { draft.places(@script.pieces.size, @script.as_job(job)) })
}

// Whether a piece that starts `at` words into this speech may come next.
spec fn Branch.can_grow(self, speech: Int, job: BrokenJob) -> Bool {
  opaque

  @begins(job) and go_on_to(@script.pieces, speech, @at, job.passages, job.breaking.word_limit)
}

// How many words before the farthest branch the second sweep starts.
const lookback = 8

fn Explorer.run(self, start: Plan) -> Plan {
  proved require start.answers(@job), start.script.pieces.last()?.has_mark_after != true
  claim result.answers(@job)

  Progress { started, finished } = start.progress(@job)
  first = Branch {
    script: start.script,
    drafts: [start.draft],
    at: if started == finished { 0 } else { start.reach().1 },
  }

  var best = copy start, branches: List<Branch> = [first]
  for speech in finished..@agenda.end {
    invariant best.answers(@job) and every branch in branches { branch.can_grow(speech, @job) }

    (passage, breaks) = (@job.passages[speech], @breaks_in(speech))
    @sweep(edit branches, speech, thinned(breaks, @job.breaking.word_limit))

    // Where the panel fills up, the breaks that were passed over can get a few more words in.
    if branches.last() is some(farthest) and farthest.at < passage.words.size {
      nearby = breaks.filter(at => at > farthest.at - lookback)
      @sweep(edit branches, speech, nearby)
    }

    if @farthest_ending(branches, speech) is some(plan) { best = plan }
    branches = branches
      .filter(branch => branch.at == passage.words.size)
      .map(branch => Branch { ..branch, at: 0 })
    if branches.is_empty() { break }
  }

  best
}

fn Explorer.breaks_in(self, speech: Size) -> List<Size> {
  require speech < @job.passages.size
  claim every at in result { at <= @job.passages[speech].words.size }

  breaks = allowed_breaks(@job.passages[speech], @job.breaking.word_limit)
  if speech > 0 { return breaks }
  List.filled_by(@loose_words, at => Size(at)) + breaks.filter(at => at >= @loose_words)
}

// Breaks are first tried this many words apart, or this fraction of the words before them.
const stride = 4
const spread = 16

// Passes over breaks that are close together, but leaves a few within the limit of each.
fn thinned(breaks: [Size], limit: Int) -> List<Size> {
  claim every at in result { breaks.has(at) }

  var kept = List<Size>(), last: Size = 0
  for i, at in breaks {
    spacing = min(max(stride, last / spread), limit.ceil_div(3))
    if breaks.get(i + 1) is some(next) and next - last <= spacing { continue }
    kept.push(at)
    last = at
  }

  kept
}

// A branch is given up when this many pieces in a row find no room after it. One miss isn't enough,
// since a longer piece may wrap better.
const patience = 2

// A chain that's waiting for a tail nearly always finds room, so it has no misses. A sweep gives up
// on such chains when it has tried this many of their drafts in a row, and none has gained a tail.
const most_waits = 300

// How many ways to a break are compared, and how many are kept at a passage's end, or if it has few
// breaks. Keeping more than one everywhere would be slow.
const ways_compared = 4
const ways_kept = 3
const few_breaks = 6

// Adds branches that end at the breaks, and keeps them all in order.
fn Explorer.sweep(self, edit branches: List<Branch>, speech: Size, breaks: [Size]) {
  require speech < @job.passages.size
  proved require every at in breaks { at <= @job.passages[speech].words.size }
  proved require every branch in branches { branch.can_grow(speech, @job) }
  claim every branch in branches { branch.can_grow(speech, @job) }

  var misses = List.filled(branches.size, 0), waits = 0
  for end in breaks {
    invariant every branch in branches { branch.can_grow(speech, @job) }

    before = branches.find_where(branch => branch.at >= end) else branches.size
    if branches.get(before)?.at == end { continue }

    keeps_several = breaks.size <= few_breaks or end == @job.passages[speech].words.size
    var found = List<Branch>(), has_tried = false, max_cost = F64.infinity()
    for i, branch in branches[..before] {
      invariant every longer in found { longer.can_grow(speech, @job) }

      if found.size == ways_compared { break }
      if end - branch.at > @job.breaking.word_limit or misses[i] >= patience { continue }
      is_waiting = branch.drafts[0].is_waiting
      if is_waiting {
        if waits >= most_waits { continue }
        waits += branch.drafts.size
      }

      has_tried = true
      if @grow(branch, Piece(@job.passages, speech, branch.at, end), max_cost) is some(longer) {
        // The remaining ways only matter if they beat this one, and failing to isn't a miss.
        if not keeps_several and longer.drafts.get(beam_within_speech - 1) is some(dearest) {
          max_cost = dearest.cost
        }

        if is_waiting and not longer.drafts[0].is_waiting { waits = 0 }
        found.push(longer)
        misses[i] = 0
      } else if not max_cost.is_finite() {
        misses[i] += 1
      }
    }

    if not has_tried and before == branches.size { return }
    found.sort_by(branch => branch.drafts[0].cost)
    for branch in reverse found.first_items(if keeps_several { ways_kept } else { 1 }) {
      branches.insert(before, branch)
      misses.insert(before, 0)
    }
  }
}

// The next speech may be anywhere in the panel, so it needs more drafts to choose from.
const beam_within_speech = 8
const beam_after_speech = 30

// The branch with one more piece, if there's room for it.
fn Explorer.grow(self, branch: Branch, piece: Piece, max_cost: F64 = F64.infinity()) -> Branch? {
  proved require branch.can_grow(piece.speech, @job), piece.start == branch.at
  proved require piece.is_allowed(@job.passages, @job.breaking.word_limit)
  claim if result is some(longer) {
    longer.begins(@job)
      and longer.script.pieces.last() == piece
      and (piece.has_mark_after or longer.can_grow(piece.speech, @job))
  }

  BrokenJob { panel, passages, lettering, breaking, .. } = @job
  passage = passages[piece.speech]
  ends_speech = piece.end == passage.words.size
  script = Script {
    pieces: branch.script.pieces + [piece],
    speeches: branch.script.speeches + [try piece.spoken(passages, breaking.mark)],
    pinned_at: branch.script.pinned_at + [@job.pin_for(piece)],
  }

  room = try panel.frame.inset(lettering.gap)
  beam_width = if ends_speech { beam_after_speech } else { beam_within_speech }
  goes_on =
    not ends_speech or passages[..@agenda.end].get(piece.speech + 1)?.speaker == passage.speaker
  turn = Turn(script.as_job(@job), branch.script.pieces.size, goes_on, @agenda, piece.speech)
  drafts = Search { room, effort: @effort, beam_width, max_cost }.advance(turn, branch.drafts)
  if drafts.is_empty() { none } else { Branch { script, drafts, at: piece.end } }
}

// The plan that gets farthest into this speech, and stops where a panel may.
fn Explorer.farthest_ending(self, branches: [Branch], speech: Size) -> Plan? {
  require speech < @job.passages.size
  proved require every branch in branches { branch.can_grow(speech, @job) }
  claim if result is some(plan) { plan.answers(@job) }

  // Past this, every chain's tail misleads. Trying each of those again would be slow.
  honest = try branches.find_last_where(branch => @ending(branch) is not none)

  // A piece that found no room may wrap better with a mark.
  farthest = min((try branches.last()).at + patience, @job.passages[speech].words.size)
  for end in reverse 1..farthest + 1 {
    has_mark_after = not @job.passages[speech].has_sentence_end(end)
    if has_mark_after and (speech > 0 or end >= @loose_words) { continue }
    for branch in branches {
      if branch.at == end and not has_mark_after and @ending(branch) is some(plan) { return plan }
    }

    for branch in branches[..honest + 1] {
      if not (0 < end - branch.at <= @job.breaking.word_limit) { continue }
      piece = Piece { ..Piece(@job.passages, speech, branch.at, end), has_mark_after }
      longer = @grow(branch, piece) else continue
      if @ending(longer) is some(plan) { return plan }
    }
  }

  none
}

fn Explorer.ending(self, branch: Branch) -> Plan? {
  proved require branch.begins(@job)
  claim if result is some(plan) {
    plan.begins(@job) and plan.script.pieces == branch.script.pieces
  }

  draft = try branch.drafts.first_where(draft => have_good_tails(draft.outlines, @job.panel))
  Plan { script: branch.script, draft }
}
