// Places a dialogue's balloons, by a beam search.
//
// After each speech, it keeps the cheapest draft for each neighborhood that the latest balloon
// could be in. So a draft that looks worse now, but leaves more room, is still there when a later
// speech needs that room.
import ./draft { Draft, Turn, WholeJob }
import ./finder { Finder }
import ./geometry { Point, Rect }
import ./job { Job, farthest_answer }
import ./reservation { Agenda }
import ./rules { have_good_tails, keep_the_rules_so_far }
import ./scene { Panel }
import ./spots { Effort, Survey }
import ./wrap { Heights, wrappings, wrappings_at }

// Places as many speeches as it can, and only packs them as tightly as that takes. The balloons
// of `start` stay where they are.
pub fn best_draft(job: WholeJob, start: Draft = Draft.new()) -> Draft {
  proved require job.is_sound()
  proved require start.answers(job)
  claim result.outlines.size >= start.outlines.size
  claim result.places(result.outlines.size, job)
  claim result.can_end(job.panel)

  farthest_answer(job, start, none, draft_at_effort)
}

fn draft_at_effort(job: WholeJob, agenda: Agenda, effort: Effort, start: Draft) -> Draft {
  proved require job.is_sound(), agenda.end <= job.speeches.size, agenda.is_for(job.panel)
  proved require start.answers(job)
  claim result.places(result.outlines.size, job)
  claim result.can_end(job.panel)

  WholeJob { panel, speeches, lettering, .. } = job
  search = Search { room: panel.frame.inset(lettering.gap) else return start, effort }
  var best = copy start, drafts: List<Draft> = [start]
  for index in start.outlines.size..agenda.end {
    goes_on = index + 1 < agenda.end and speeches[index + 1].speaker == speeches[index].speaker
    longer = search.advance(Turn(job, index, goes_on, agenda, speech: index), drafts)
    if longer.is_empty() { break }
    if longer.first_where(draft => can_end_with(draft, panel)) is some(cheapest) { best = cheapest }
    drafts = longer
  }

  best
}

// The settings of a search. `room` is the part of the frame that balloons may use.
pub data Search {
  room: Rect,
  effort: Effort,
  beam_width: Size = 200,          // The most drafts that are carried from one speech to the next.
  max_cost: F64 = F64.infinity(),  // A draft that costs this much is of no use to the caller.
} where beam_width >= 1

fn can_end_with(draft: Draft, panel: Panel) -> Bool {
  proved require keep_the_rules_so_far(draft.outlines, panel)

  have_good_tails(draft.outlines, panel)
}

// The best ways to add the turn's balloon to the drafts, with the cheapest first.
pub fn Search.advance(self, turn: Turn, drafts: [Draft]) -> List<Draft> {
  proved require every draft in drafts { draft.places(turn.index, turn.job) }
  claim every draft in result { draft.places(turn.index + 1, turn.job) }

  panel = turn.job.panel
  var longer = List<Draft>()
  if turn.job.pinned_at[turn.index] is some(pin) {
    longer = @place_on_pin(turn, pin, drafts)
  } else {
    longer = @place(turn, drafts, :best_looking)

    // A later speech can wait for the next panel, but the first would have no more room there.
    if turn.index == 0 and not longer.any(draft => can_end_with(draft, panel)) {
      longer = @place(turn, drafts, :every_height)
    }
  }

  // A misleading or missing tail can only be made good while its chain goes on.
  if not turn.goes_on { longer.retain(draft => can_end_with(draft, panel)) }

  longer
}

fn Search.place(self, turn: Turn, drafts: [Draft], heights: Heights) -> List<Draft> {
  proved require turn.job.pinned_at[turn.index] is none
  proved require every draft in drafts { draft.places(turn.index, turn.job) }
  claim every draft in result { draft.places(turn.index + 1, turn.job) }

  WholeJob { panel, lettering, .. } = turn.job
  speech = turn.speech()
  survey = Survey(panel, @room, speech.speaker, lettering, @effort, turn.ahead)
  var best_in_cell = List<Draft?>.filled(survey.cell_count(), none)
  shapes = wrappings(speech.words, lettering, @room, heights)
  for wrapping in shapes.first_items(@effort.shape_limit else shapes.size) {
    invariant all_place(best_in_cell, turn.index + 1, turn.job)

    shape = Frozen.of(wrapping)
    var finder = Finder(survey, wrapping)
    for draft in drafts {
      ceiling = min(cost_to_beat(best_in_cell, @beam_width), @max_cost)
      spots =
        finder.spots_after(draft.outlines, cost => draft.cost + cost - draft.tail_cost < ceiling)
      for spot in spots {
        edit best = best_in_cell[spot.cell]
        budget = min(best?.cost else ceiling, ceiling)
        if draft.followed_by(shape, spot, turn, budget) is some(better) { best = better }
      }
    }
  }

  var longer = best_in_cell.filter_map(draft => draft)
  longer.sort_by(draft => draft.cost)
  longer.truncate(@beam_width)
  longer
}

const drafts_per_shape = 3

// A pin is in just one neighborhood, so the drafts have to vary in other ways. Each is carried on
// with the best-looking shape that fits it, and each shape with the cheapest few that it fits.
fn Search.place_on_pin(self, turn: Turn, pin: Point, drafts: [Draft]) -> List<Draft> {
  proved require turn.job.pinned_at[turn.index] == pin
  proved require every draft in drafts { draft.places(turn.index, turn.job) }
  claim every draft in result { draft.places(turn.index + 1, turn.job) }

  WholeJob { panel, lettering, .. } = turn.job
  speech = turn.speech()
  survey = Survey(panel, @room, speech.speaker, lettering, @effort, turn.ahead)
  var longer = List<Draft>(), is_unused = List.filled_by(drafts.size, i => i < @beam_width)
  for wrapping in wrappings_at(pin, speech.words, lettering, @room) {
    spot = survey.spot_at(wrapping, pin.x, pin.y) else continue
    shape = Frozen.of(wrapping)
    var use_count = 0
    for i, draft in drafts {
      if use_count >= drafts_per_shape and not is_unused[i] { continue }
      longer.push(draft.followed_by(shape, spot, turn, @max_cost) else continue)
      is_unused[i] = false
      use_count += 1
    }
  }

  longer.sort_by(draft => draft.cost)
  longer
}

// Once the beam is full, a draft that costs more than all of those in it isn't worth checking.
fn cost_to_beat(cells: [Draft?], beam_width: Size) -> F64 {
  require beam_width >= 1

  var costs = cells.filter_map(cell => cell?.cost)
  if costs.size < beam_width { return F64.infinity() }
  costs.sort_by(cost => cost)
  costs[beam_width - 1]
}

spec fn all_place(cells: [Draft?], count: Int, job: WholeJob) -> Bool {
  every cell in cells {
    if cell is some(draft) { draft.places(count, job) }
  }
}
