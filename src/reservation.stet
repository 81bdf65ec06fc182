// Holds room for pinned speeches, while the speeches before them are placed.
import ./connectors { Target }
import ./geometry { Length, Oval, Point }
import ./order { could_read_after }
import ./outline { Outline }
import ./rules { can_follow, fits_picture, is_misleading }
import ./scene { Direction, Lettering, Panel, Speech }
import ./separation { are_plainly_close }
import ./spots { bulk_cost }
import ./wrap { wrappings_at }

// The balloons that could be on a speech's pin, with the cheapest first. One that's both dearer and
// larger than another is left out, since it would only need more room.
pub type Reservation { pub readonly speech: Size, options: List<Option> }

// Whether the panel has a mouth for each of their speakers.
pub spec fn are_for(reservations: [Reservation], panel: Panel) -> Bool {
  every reservation in reservations { reservation.is_for(panel) }
}

pub spec fn Reservation.is_for(self, panel: Panel) -> Bool {
  every option in @options { option.outline.speaker < panel.mouths.size }
}

data Option { outline: Outline, cost: F64 }

// Another balloon of a chain can have its tail, but that's less sure to work out.
const tailless_cost = 8.0

// `least` is the least that the balloon will hold.
pub fn Reservation.new(
  speech: Size,
  pin: Point,
  least: Speech,
  may_be_joined: Bool,
  panel: Panel,
  lettering: Lettering,
) -> Reservation {
  require least.speaker < panel.mouths.size
  claim result.speech == speech and result.is_for(panel)

  var options = List<Option>()
  room = panel.frame.inset(lettering.gap) else return Reservation { speech, options }
  target = Target(panel, least.speaker, lettering.line_height)
  for shape in wrappings_at(pin, least.words, lettering, room) {
    oval = Oval { center: pin, radius_x: shape.radius_x, radius_y: shape.radius_y }
    if not fits_picture(:oval(oval), panel, lettering.gap) { continue }
    bare = Outline { speaker: least.speaker, oval, tail: none, neck: none }
    cost = bulk_cost * shape.bulk
    if may_be_joined { offer(edit options, bare, cost + tailless_cost) }

    tail = target.aim_from(oval)?.tail else continue
    if fits_picture(tail.shape(), panel, 0) and not is_misleading(tail.tip, target.mouth, panel) {
      offer(edit options, Outline { ..bare, tail }, cost)
    }
  }

  options.sort_by(option => option.cost)
  Reservation { speech, options }
}

fn offer(edit options: List<Option>, outline: Outline, cost: F64) {
  is_outdone = options.any(other => {
    (other.outline.tail is none) == (outline.tail is none)
      and other.outline.oval.radius_x <= outline.oval.radius_x
      and other.outline.oval.radius_y <= outline.oval.radius_y
  })

  if not is_outdone { options.push(Option { outline, cost }) }
}

// The earlier balloon may turn out taller than any of its options, so this gives it the benefit of
// the doubt.
fn Reservation.could_follow(self, earlier: Reservation, direction: Direction, gap: Length) -> Bool {
  @options.any(one => earlier.options.any(other => {
    could_read_after(one.outline.oval, other.outline.oval, direction)
      and not are_plainly_close(one.outline.oval, other.outline.oval, gap)
  }))
}

// How much worse the pinned balloon has to look after this one, or none if it has no place left.
pub fn Reservation.cost_after(self, earlier: Outline, panel: Panel, gap: Length) -> F64? {
  proved require @is_for(panel), earlier.speaker < panel.mouths.size

  best = try @options.first_where(option => can_follow(option.outline, earlier, false, panel, gap))
  best.cost - @options[0].cost
}

// The pins of the speeches before `end`, in order. If it's hopeless, it stops at one that plainly
// can't be kept.
pub type Agenda {
  pub readonly end: Size,
  reservations: List<Reservation> = [],
  pub readonly is_hopeless: Bool = false,
}
  claim every reservation in @reservations { reservation.speech < @end }

pub spec fn Agenda.is_for(self, panel: Panel) -> Bool { are_for(@reservations, panel) }

pub fn Agenda.new(end: Size) -> Agenda { Agenda { end } }

pub fn Agenda.add(edit self, take next: Reservation, direction: Direction, gap: Length) {
  require next.speech < @end

  @is_hopeless = next.options.is_empty()
    or @reservations.any(earlier => not next.could_follow(earlier, direction, gap))
  @reservations.push(next)
}

// Whether this speech or a later one is pinned.
pub fn Agenda.has_pin_from(self, speech: Size) -> Bool {
  @reservations.last() is some(last) and last.speech >= speech
}

// The reservations of the speeches after this one.
pub fn Agenda.after(self, speech: Size) -> [Reservation] {
  @reservations[@reservations.partition_point(reservation => reservation.speech <= speech)..]
}

// The last pinned speech, if it isn't among those that a search started.
pub fn Agenda.unreached(self, started_count: Size) -> Size? {
  speech = try @reservations.last()?.speech
  if speech < started_count { none } else { speech }
}

// Where the dialogue would end if it did so after a pinned speech whose speaker has the next line.
// A pin that plainly can't be kept is left out.
pub fn Agenda.ends_inside_chains(self, speakers: [Size]) -> List<Size> {
  require @end <= speakers.size
  claim every end in result { 0 < end < @end }

  hopeful = @reservations.first_items(max(@reservations.size - if @is_hopeless { 1 } else { 0 }, 0))
  hopeful.filter_map(reservation => {
    end = reservation.speech + 1
    if end < @end and speakers[end] == speakers[end - 1] { end } else { none }
  })
}
