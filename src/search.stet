// Places a dialogue's balloons, by a beam search.
//
// After each speech, it keeps the cheapest draft for each neighborhood that the latest balloon
// could be in. So a draft that looks worse now, but leaves more room, is still there when a later
// speech needs that room.
import ./connectors { is_barred, is_walled_off, neck_between, shortest_neck }
import ./finder { Finder }
import ./geometry { Length, Oval, Point, Rect }
import ./horizon { Horizon, Progress }
import ./outline { Outline, Tail }
import ./pin { is_plainly_blocked }
import ./ray { distance }
import ./reservation { Agenda, Reservation, are_for }
import ./rules {
  every_chain_has_a_tail, extended, have_good_tails, keep_the_gap, keep_the_rules_so_far,
  tails_end_by_their_speakers,
}
import ./scene { Lettering, Panel, Speech }
import ./spots { Effort, Spot, Survey, missing_tail_cost }
import ./wrap { Heights, Wrapping, wrappings, wrappings_at }

// A dialogue whose speeches are to be placed whole.
pub data WholeJob {
  panel: read Panel,
  speeches: [Speech],
  pinned_at: [Point?],  // One for each speech.
  lettering: Lettering,
}

pub spec fn WholeJob.is_sound(self) -> Bool {
  @pinned_at.size == @speeches.size
    and every speech in @speeches { speech.speaker < @panel.mouths.size }
}

pub fn WholeJob.has_no_pins(self) -> Bool { @pinned_at.all(pin => pin is none) }

pub fn WholeJob.has_blocked_pin(self) -> Bool {
  proved require @is_sound()

  for i, pin in @pinned_at {
    word = @speeches[i].words.first() else continue
    if pin is some(center) and is_plainly_blocked(center, word.width, @panel, @lettering) {
      return true
    }
  }

  false
}

// As if the dialogue ended before this speech.
pub fn WholeJob.until(self, end: Size) -> WholeJob {
  require end <= @speeches.size, end <= @pinned_at.size

  WholeJob { ..self, speeches: @speeches[..end], pinned_at: @pinned_at[..end] }
}

// Balloons for the first few speeches. `tail_cost` is the part of `cost` that's for the last tail.
pub type Draft {
  pub readonly outlines: List<Outline> = [],
  pub readonly shapes: List<Frozen<Wrapping>> = [],
  pub readonly cost: F64 = 0.0,
  tail_cost: F64 = 0.0,
}

pub fn Draft.new() -> Draft { Draft {} }

pub fn Draft.progress(self) -> Progress {
  Progress { started: @outlines.size, finished: @outlines.size }
}

// Whether its last chain has left its tail to a later balloon.
pub fn Draft.is_waiting(self) -> Bool { @tail_cost == missing_tail_cost }

// Whether the draft rightly places the first `count` speeches.
pub spec fn Draft.places(self, count: Int, job: WholeJob) -> Bool {
  @outlines.size == count
    and count <= job.speeches.size
    and count <= job.pinned_at.size
    and (every i, outline in @outlines { outline.speaker == job.speeches[i].speaker })
    and (every i, outline in @outlines {
      if job.pinned_at[i] is some(pin) { outline.oval.center == pin }
    })
    and @shapes.size == count
    and (every i, shape in @shapes {
      shape.wraps(job.speeches[i].words, job.lettering) and shape.is_size_of(@outlines[i].oval)
    })
    and keep_the_rules_so_far(@outlines, job.panel)
    and keep_the_gap(@outlines, job.panel, job.lettering.gap)
}

pub spec fn Draft.can_end(self, panel: Panel) -> Bool {
  every_chain_has_a_tail(@outlines) and tails_end_by_their_speakers(@outlines, panel)
}

pub spec fn Draft.answers(self, job: WholeJob) -> Bool {
  @places(@outlines.size, job) and @can_end(job.panel)
}

// Places as many speeches as it can, and only packs them as tightly as that takes. The balloons
// of `start` stay where they are.
pub fn best_draft(job: WholeJob, start: Draft = Draft.new()) -> Draft {
  proved require job.is_sound()
  proved require start.answers(job)
  claim result.outlines.size >= start.outlines.size
  claim result.places(result.outlines.size, job)
  claim result.can_end(job.panel)

  room = job.panel.frame.inset(job.lettering.gap) else return start
  speakers = job.speeches.map(speech => speech.speaker)
  var horizon = Horizon(job.speeches.size)
  loop {
    decreases horizon.most_searches_left()

    end = horizon.end()
    agenda = agenda_for(job.until(end))
    var best = copy start
    for effort in Effort.all {
      if agenda.is_hopeless or best.outlines.size >= end { break }
      draft = Search { job, room, effort }.run(agenda, start)
      if draft.outlines.size > best.outlines.size { best = draft }
    }

    if not horizon.moves_on(agenda, best.progress(), speakers, job.pinned_at) { return best }
  }
}

pub fn agenda_for(job: WholeJob) -> Agenda {
  proved require job.is_sound()
  claim result.end == job.speeches.size and result.is_for(job.panel)

  var agenda = Agenda(job.speeches.size)
  for i, speech in job.speeches {
    if agenda.is_hopeless { break }
    pin = job.pinned_at[i] else continue
    is_joined = [i - 1, i + 1].any(other => job.speeches.get(other)?.speaker == speech.speaker)
    next = Reservation(i, pin, speech, is_joined, job.panel, job.lettering)
    agenda.add(next, job.panel.direction, job.lettering.gap)
  }

  agenda
}

pub data Search {
  job: WholeJob,
  room: Rect,
  effort: Effort,
  beam_width: Size = 200,          // The most drafts that are carried from one speech to the next.
  max_cost: F64 = F64.infinity(),  // A draft that costs this much is of no use to the caller.
  // The rest are about the balloon that's being placed.
  goes_on: Bool = false,           // Whether its chain has another after it.
  is_pin_coming: Bool = false,     // Whether it or a later one is pinned.
  ahead: [Reservation] = [],       // The pins after it.
} where beam_width >= 1

const ideal_neck_length = 0.6
const neck_length_cost = 1.5

fn Search.run(self, agenda: Agenda, start: Draft) -> Draft {
  proved require @job.is_sound(), agenda.end <= @job.speeches.size, agenda.is_for(@job.panel)
  proved require start.answers(@job)
  claim result.places(result.outlines.size, @job)
  claim result.can_end(@job.panel)

  var best = copy start, drafts: List<Draft> = [start]
  for index in start.outlines.size..agenda.end {
    goes_on =
      index + 1 < agenda.end and @job.speeches[index + 1].speaker == @job.speeches[index].speaker
    is_pin_coming = agenda.has_pin_from(index)
    search = Search { ..self, goes_on, is_pin_coming, ahead: agenda.after(index) }
    var longer = search.advance(index, drafts)

    // A misleading or missing tail can only be made good while its chain goes on.
    if not goes_on { longer.retain(draft => @can_end_with(draft)) }

    if longer.is_empty() { break }
    if longer.first_where(draft => @can_end_with(draft)) is some(cheapest) { best = cheapest }
    drafts = longer
  }

  best
}

fn Search.can_end_with(self, draft: Draft) -> Bool {
  proved require keep_the_rules_so_far(draft.outlines, @job.panel)

  have_good_tails(draft.outlines, @job.panel)
}

// The best ways to add one speech to the drafts, with the cheapest first.
pub fn Search.advance(self, index: Size, drafts: [Draft]) -> List<Draft> {
  require index < @job.speeches.size, @job.speeches[index].speaker < @job.panel.mouths.size
  proved require @job.pinned_at.size == @job.speeches.size, are_for(@ahead, @job.panel)
  proved require every draft in drafts { draft.places(index, @job) }

  claim every draft in result { draft.places(index + 1, @job) }

  if @job.pinned_at[index] is some(center) { return @place_on_pin(index, center, drafts) }

  longer = @place(index, drafts, :best_looking)

  // A later speech can wait for the next panel, but the first would have no more room there.
  if index > 0 or longer.any(draft => @can_end_with(draft)) { return longer }
  @place(index, drafts, :every_height)
}

fn Search.place(self, index: Size, drafts: [Draft], heights: Heights) -> List<Draft> {
  require index < @job.speeches.size, @job.speeches[index].speaker < @job.panel.mouths.size
  proved require @job.pinned_at.size == @job.speeches.size,
    @job.pinned_at[index] is none,
    are_for(@ahead, @job.panel)
  proved require every draft in drafts { draft.places(index, @job) }

  claim every draft in result { draft.places(index + 1, @job) }

  speech = @job.speeches[index]
  survey = Survey(@job.panel, @room, speech.speaker, @job.lettering, @effort, @ahead)
  var best_in_cell = List<Draft?>.filled(survey.cell_count(), none)
  shapes = wrappings(speech.words, @job.lettering, @room, heights)
  for wrapping in shapes.first_items(@effort.shape_limit else shapes.size) {
    invariant all_place(best_in_cell, index + 1, @job)

    shape = Frozen.of(wrapping)
    var finder = Finder(survey, wrapping)
    for draft in drafts {
      ceiling = min(cost_to_beat(best_in_cell, @beam_width), @max_cost)
      spots =
        finder.spots_after(draft.outlines, cost => draft.cost + cost - draft.tail_cost < ceiling)
      for spot in spots {
        edit best = best_in_cell[spot.cell]
        budget = min(best?.cost else ceiling, ceiling)
        if @add(draft, speech.speaker, shape, spot, budget) is some(better) { best = better }
      }
    }
  }

  var longer = best_in_cell.filter_map(draft => draft)
  longer.sort_by(draft => draft.cost)
  longer.truncate(@beam_width)
  longer
}

const drafts_per_shape = 3

// A pin is in just one neighborhood, so the drafts have to vary in other ways. Each is carried on
// with the best-looking shape that fits it, and each shape with the cheapest few that it fits.
fn Search.place_on_pin(self, index: Size, pin: Point, drafts: [Draft]) -> List<Draft> {
  require index < @job.speeches.size, @job.speeches[index].speaker < @job.panel.mouths.size
  proved require @job.pinned_at.size == @job.speeches.size,
    @job.pinned_at[index] == pin,
    are_for(@ahead, @job.panel)
  proved require every draft in drafts { draft.places(index, @job) }

  claim every draft in result { draft.places(index + 1, @job) }

  speech = @job.speeches[index]
  survey = Survey(@job.panel, @room, speech.speaker, @job.lettering, @effort, @ahead)
  var longer = List<Draft>(), is_unused = List.filled_by(drafts.size, i => i < @beam_width)
  for wrapping in wrappings_at(pin, speech.words, @job.lettering, @room) {
    spot = survey.spot_at(wrapping, pin.x, pin.y) else continue
    shape = Frozen.of(wrapping)
    var use_count = 0
    for i, draft in drafts {
      if use_count >= drafts_per_shape and not is_unused[i] { continue }
      longer.push(@add(draft, speech.speaker, shape, spot, @max_cost) else continue)
      is_unused[i] = false
      use_count += 1
    }
  }

  longer.sort_by(draft => draft.cost)
  longer
}

// Once the beam is full, a draft that costs more than all of those in it isn't worth checking.
fn cost_to_beat(cells: [Draft?], beam_width: Size) -> F64 {
  require beam_width >= 1

  var costs = cells.filter_map(cell => cell?.cost)
  if costs.size < beam_width { return F64.infinity() }
  costs.sort_by(cost => cost)
  costs[beam_width - 1]
}

// The draft with a balloon at the spot, if that keeps the rules and costs less than the budget.
fn Search.add(
  self,
  draft: Draft,
  speaker: Size,
  shape: Frozen<Wrapping>,
  spot: Spot,
  budget: F64,
) -> Draft? {
  require speaker < @job.panel.mouths.size
  proved require keep_the_rules_so_far(draft.outlines, @job.panel)
  claim if result is some(longer) {
    adds_one(draft.outlines, longer.outlines, speaker, spot.oval, @job.panel, @job.lettering.gap)
      and identical(longer.shapes, draft.shapes + [shape])
  }

  // The balloon has a tail of its own, or shares its chain's, or leaves that to a later balloon.
  is_joined = draft.outlines.last()?.speaker == speaker
  is_waiting = is_joined and draft.is_waiting()
  can_wait = @goes_on and (@is_pin_coming or is_waiting)
  var choices: [(Tail?, F64, Bool); 3] = [
    (spot.tail, spot.tail_cost, false),
    (none, if is_joined and not is_waiting { draft.tail_cost } else { F64.infinity() }, false),
    (none, if can_wait { missing_tail_cost } else { F64.infinity() }, true),
  ]

  var outline = Outline { speaker, oval: spot.oval, tail: none, neck: none }
  var cost = draft.cost + spot.cost
  if is_joined and draft.outlines.last() is some(previous) {
    cost -= draft.tail_cost
    if choices.all(((_, tail_cost, _)) => cost + tail_cost >= budget) { return none }

    // Most spots are ruled out here, before any time is spent on making a neck.
    shortest = shortest_neck(previous.oval, spot.oval) / F64(@job.lettering.line_height)
    least = cost + neck_length_cost * max(shortest - ideal_neck_length, 0.0)
    if least + spot.tail_cost < budget
        and spot.tail is some(tail)
        and is_barred(tail, draft.outlines) {
      choices[0].1 = F64.infinity()
    }

    if choices.all(((_, tail_cost, _)) => least + tail_cost >= budget) { return none }
    if is_walled_off(spot.oval.center, draft.outlines, @job.panel) { return none }
    neck = try neck_between(previous.oval, spot.oval, @job.lettering.line_height)
    length = distance(neck.a, neck.b) / F64(@job.lettering.line_height)
    cost += neck_length_cost * (length - ideal_neck_length).abs()
    outline.neck = neck
  }

  var best: Draft? = none
  for (tail, tail_cost, drops_tail) in choices {
    if cost + tail_cost >= (best?.cost else budget) { continue }
    next = Outline { ..outline, tail }
    outlines =
      extended(draft.outlines, next, @job.panel, @job.lettering.gap, drops_tail) else continue
    best = Draft { outlines, shapes: draft.shapes + [shape], cost: cost + tail_cost, tail_cost }
  }

  best
}

spec fn adds_one(
  before: [Outline],
  after: [Outline],
  speaker: Size,
  oval: Oval,
  panel: Panel,
  gap: Length,
) -> Bool {
  after.size == before.size + 1
    and after[before.size].speaker == speaker
    and after[before.size].oval == oval
    and (every i, outline in before {
      after[i].speaker == outline.speaker and after[i].oval == outline.oval
    })
    and (if keep_the_rules_so_far(before, panel) { keep_the_rules_so_far(after, panel) })
    and if keep_the_gap(before, panel, gap) { keep_the_gap(after, panel, gap) }
}

spec fn all_place(cells: [Draft?], count: Int, job: WholeJob) -> Bool {
  every cell in cells {
    if cell is some(draft) { draft.places(count, job) }
  }
}
