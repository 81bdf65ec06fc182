// A dialogue of whole speeches, balloons for the start of it, and how one more is added.
import ./connectors { is_barred, is_walled_off, neck_between, shortest_neck }
import ./geometry { Length, Oval, Point, Quad }
import ./horizon { Progress }
import ./job { Job }
import ./outline { Outline }
import ./pin { are_met, is_plainly_blocked }
import ./proofs/room { met_pins_are_not_blocked }
import ./ray { distance }
import ./reservation { Agenda, Reservation, are_for }
import ./rules {
  every_chain_has_a_tail, extended, keep_the_gap, keep_the_rules_so_far,
  tails_end_by_their_speakers,
}
import ./scene { Lettering, Panel, Speech }
import ./spots { Spot, missing_tail_cost }
import ./wrap { Wrapping }

// A dialogue whose speeches are to be placed whole.
pub data WholeJob {
  panel: read Panel,
  speeches: [Speech],
  pinned_at: [Point?],  // One for each speech.
  lettering: Lettering,
}

pub WholeJob is Job {
  Answer = Draft

  spec fn is_sound(self) -> Bool {
    @pinned_at.size == @speeches.size
      and every speech in @speeches { speech.speaker < @panel.mouths.size }
  }

  spec fn accepts(self, draft: Draft) -> Bool { draft.answers(self) }

  spec fn starts(self, other: WholeJob) -> Bool {
    other.is_sound()
      and @speeches.size <= other.speeches.size
      and identical(self, other.until(@speeches.size))
  }

  spec fn is_met_by(self, draft: Draft) -> Bool { are_met(@pinned_at, draft.outlines) }

  fn picture(self) -> read Panel { @panel }
  fn gap(self) -> Length { @lettering.gap }
  fn speakers(self) -> List<Size> { @speeches.map(speech => speech.speaker) }
  fn pin_points(self) -> [Point?] { @pinned_at }

  fn until(self, end: Size) -> WholeJob {
    WholeJob { ..self, speeches: @speeches[..end], pinned_at: @pinned_at[..end] }
  }

  fn with_pins(self, pinned_at: [Point?]) -> WholeJob { WholeJob { ..self, pinned_at } }

  fn has_blocked_pin(self) -> Bool {
    for i, pin in @pinned_at {
      word = @speeches[i].words.first() else continue
      if pin is some(center) and is_plainly_blocked(center, word.width, @panel, @lettering) {
        return true
      }
    }

    false
  }

  fn reservation(self, speech: Size, pin: Point, is_in_chain: Bool) -> Reservation? {
    Reservation(speech, pin, @speeches[speech], is_in_chain, @panel, @lettering)
  }

  fn progress_of(self, draft: Draft) -> Progress {
    Progress { started: draft.outlines.size, finished: draft.outlines.size }
  }

  fn reach_of(self, draft: Draft) -> (Size, Size) { (draft.outlines.size, 0) }
  fn carried(self, draft: Draft, _part: WholeJob) -> Draft { draft }

  fn pinned(self, draft: Draft, _free: WholeJob) -> Draft? {
    proof met_pins_are_not_blocked(draft, _free, self)
    if are_met(@pinned_at, draft.outlines) { draft } else { none }
  }
}

// Balloons for the first few speeches.
pub type Draft {
  pub readonly outlines: List<Outline> = [],
  pub readonly shapes: List<Frozen<Wrapping>> = [],
  pub readonly cost: F64 = 0.0,
  pub readonly tail_cost: F64 = 0.0,      // The part of `cost` that's for the last chain's tail.
  pub readonly is_waiting: Bool = false,  // Whether that chain has left it to a later balloon.
}

pub fn Draft.new() -> Draft { Draft {} }

// Whether the draft rightly places the first `count` speeches.
pub spec fn Draft.places(self, count: Int, job: WholeJob) -> Bool {
  @outlines.size == count
    and count <= job.speeches.size
    and count <= job.pinned_at.size
    and (every i, outline in @outlines { outline.speaker == job.speeches[i].speaker })
    and (every i, outline in @outlines {
      if job.pinned_at[i] is some(pin) { outline.oval.center == pin }
    })
    and @shapes.size == count
    and (every i, shape in @shapes {
      shape.wraps(job.speeches[i].words, job.lettering) and shape.is_size_of(@outlines[i].oval)
    })
    and keep_the_rules_so_far(@outlines, job.panel)
    and keep_the_gap(@outlines, job.panel, job.lettering.gap)
}

pub spec fn Draft.can_end(self, panel: Panel) -> Bool {
  every_chain_has_a_tail(@outlines) and tails_end_by_their_speakers(@outlines, panel)
}

pub spec fn Draft.answers(self, job: WholeJob) -> Bool {
  @places(@outlines.size, job) and @can_end(job.panel)
}

// The placing of one balloon, which is for the job's speech at `index`.
pub type Turn {
  pub readonly job: WholeJob,
  pub readonly index: Size,
  pub readonly goes_on: Bool,         // Whether its chain has another after it.
  is_pin_coming: Bool,                // Whether it or a later one is pinned.
  pub readonly ahead: [Reservation],  // The pins after it.
}
  claim @job.pinned_at.size == @job.speeches.size and @index < @job.speeches.size
  claim @job.speeches[@index].speaker < @job.panel.mouths.size and are_for(@ahead, @job.panel)

// `speech` is the position in the agenda's dialogue. It's not `index` if the job has its pieces.
pub fn Turn.new(job: WholeJob, index: Size, goes_on: Bool, agenda: Agenda, speech: Size) -> Turn {
  require index < job.speeches.size, job.speeches[index].speaker < job.panel.mouths.size
  proved require job.pinned_at.size == job.speeches.size, agenda.is_for(job.panel)

  is_pin_coming = agenda.has_pin_from(speech)
  Turn { job, index, goes_on, is_pin_coming, ahead: agenda.after(speech) }
}

pub fn Turn.speech(self) -> read Speech { @job.speeches[@index] }

// The draft with a balloon at the spot, if that keeps the rules and costs less than the budget.
// It's inline since most spots are over the budget, and a call would cost more than seeing that.
pub inline fn Draft.followed_by(
  self,
  shape: Frozen<Wrapping>,
  spot: Spot,
  turn: Turn,
  budget: F64,
) -> Draft? {
  proved require keep_the_rules_so_far(@outlines, turn.job.panel)
  claim if result is some(longer) {
    adds_one(@outlines, longer.outlines, turn.speech().speaker, spot.oval, turn.job)
      and identical(longer.shapes, @shapes + [shape])
  }

  is_joined = @outlines.last()?.speaker == turn.speech().speaker
  cost = @cost + spot.cost - if is_joined { @tail_cost } else { 0.0 }
  var offer = Offer { neck: none, cost, tails: @tail_costs(spot, is_joined, turn) }
  if not offer.tails.can_afford(cost, budget) { return none }
  if is_joined { offer = try @with_neck(offer, spot, turn.job, budget) }
  @with_cheapest_tail(offer, shape, spot, turn, budget)
}

// A way to add a balloon. `cost` is the longer draft's, apart from its last chain's tail.
data Offer { neck: Quad?, cost: F64, tails: TailCosts }

// A balloon has a tail of its own, or shares its chain's, or leaves that to a later balloon.
type TailChoice = own | shared | later

// What each choice would cost, or none if it isn't allowed.
data TailCosts { own: F64?, shared: F64?, later: F64? }

fn TailCosts.of(self, choice: TailChoice) -> F64? {
  match choice {
    :own => @own
    :shared => @shared
    :later => @later
  }
}

fn Draft.tail_costs(self, spot: Spot, is_joined: Bool, turn: Turn) -> TailCosts {
  can_wait = turn.goes_on and (turn.is_pin_coming or (is_joined and @is_waiting))
  TailCosts {
    own: if spot.tail is none { none } else { spot.tail_cost },
    shared: if is_joined and not @is_waiting { @tail_cost } else { none },
    later: if can_wait { missing_tail_cost } else { none },
  }
}

// Whether any choice, added to this cost, would come to less than the budget.
fn TailCosts.can_afford(self, cost: F64, budget: F64) -> Bool {
  [@own, @shared, @later].any(tail => tail is some(tail_cost) and cost + tail_cost < budget)
}

const ideal_neck_length = 0.6
const neck_length_cost = 1.5

// The offer with a neck from the last balloon, or none if it can't have one within the budget.
fn Draft.with_neck(self, offer: Offer, spot: Spot, job: WholeJob, budget: F64) -> Offer? {
  previous = try @outlines.last()?.oval
  line_height = job.lettering.line_height

  // Most spots are ruled out here, before any time is spent on making a neck.
  shortest = shortest_neck(previous, spot.oval) / F64(line_height)
  least = offer.cost + neck_length_cost * max(shortest - ideal_neck_length, 0.0)
  tails = @unbarred(offer.tails, spot, least, budget)
  if not tails.can_afford(least, budget) or is_walled_off(spot.oval.center, @outlines, job.panel) {
    return none
  }

  neck = try neck_between(previous, spot.oval, line_height)
  length = distance(neck.a, neck.b) / F64(line_height)
  Offer { neck, cost: offer.cost + neck_length_cost * (length - ideal_neck_length).abs(), tails }
}

// Leaves out the spot's own tail if it's barred. That's only looked at if it could be afforded.
fn Draft.unbarred(self, tails: TailCosts, spot: Spot, cost: F64, budget: F64) -> TailCosts {
  if cost + spot.tail_cost < budget and spot.tail is some(tail) and is_barred(tail, @outlines) {
    return TailCosts { ..tails, own: none }
  }

  tails
}

// The longer draft with the cheapest choice that keeps the rules, if any is within the budget.
fn Draft.with_cheapest_tail(
  self,
  offer: Offer,
  shape: Frozen<Wrapping>,
  spot: Spot,
  turn: Turn,
  budget: F64,
) -> Draft? {
  proved require keep_the_rules_so_far(@outlines, turn.job.panel)
  claim if result is some(longer) {
    adds_one(@outlines, longer.outlines, turn.speech().speaker, spot.oval, turn.job)
      and identical(longer.shapes, @shapes + [shape])
  }

  WholeJob { panel, lettering, .. } = turn.job
  var best: Draft? = none
  for choice in TailChoice.all {
    tail_cost = offer.tails.of(choice) else continue
    cost = offer.cost + tail_cost
    if cost >= (best?.cost else budget) { continue }
    tail = if choice == :own { spot.tail } else { none }
    next = Outline { speaker: turn.speech().speaker, oval: spot.oval, tail, neck: offer.neck }
    is_waiting = choice == :later
    outlines = extended(@outlines, next, panel, lettering.gap, drops_tail: is_waiting) else continue
    best = Draft { outlines, shapes: @shapes + [shape], cost, tail_cost, is_waiting }
  }

  best
}

spec fn adds_one(
  before: [Outline],
  after: [Outline],
  speaker: Size,
  oval: Oval,
  job: WholeJob,
) -> Bool {
  (panel, gap) = (job.panel, job.lettering.gap)
  after.size == before.size + 1
    and after[before.size].speaker == speaker
    and after[before.size].oval == oval
    and (every i, outline in before {
      after[i].speaker == outline.speaker and after[i].oval == outline.oval
    })
    and (if keep_the_rules_so_far(before, panel) { keep_the_rules_so_far(after, panel) })
    and if keep_the_gap(before, panel, gap) { keep_the_gap(after, panel, gap) }
}
