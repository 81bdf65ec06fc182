// Holds room for pinned speeches, while the speeches before them are placed.
import ./connectors { Target }
import ./geometry { Length, Oval, Point }
import ./outline { Outline }
import ./rules { can_follow, fits_picture, is_misleading }
import ./scene { Lettering, Panel, Speech }
import ./spots { bulk_cost }
import ./wrap { wrappings_at }

// The balloons that could be on a speech's pin, with the cheapest first.
pub type Reservation { pub readonly speech: Size, options: List<Option> }

data Option { outline: Outline, cost: F64 }

// Another balloon of a chain can have its tail, but that's less sure to work out.
const tailless_cost = 8.0

// `wordings` are what the balloon might hold.
pub fn Reservation.new(
  speech: Size,
  pin: Point,
  wordings: [Speech],
  may_be_joined: Bool,
  panel: Panel,
  lettering: Lettering,
) -> Reservation {
  proved require wordings.all(wording => wording.speaker < panel.mouths.size)

  var options = List<Option>()
  room = panel.frame.inset(lettering.gap) else return Reservation { speech, options }
  for Speech { speaker, words } in wordings {
    target = Target(panel, speaker, lettering.line_height)
    for shape in wrappings_at(pin, words, lettering, room) {
      oval = Oval { center: pin, radius_x: shape.radius_x, radius_y: shape.radius_y }
      if not fits_picture(:oval(oval), panel, lettering.gap) { continue }
      (bare, cost) = (Outline { speaker, oval, tail: none, neck: none }, bulk_cost * shape.bulk())
      if may_be_joined {
        options.push(Option { outline: bare, cost: cost + tailless_cost })
      }

      tail = target.aim_from(oval)?.tail else continue
      if fits_picture(tail.shape(), panel, 0) and not is_misleading(tail.tip, target.mouth, panel) {
        options.push(Option { outline: Outline { ..bare, tail }, cost })
      }
    }
  }

  options.sort_by(option => option.cost)
  Reservation { speech, options }
}

// How much worse the pinned balloon has to look after this one, or none if it has no place left.
pub fn Reservation.cost_after(self, earlier: Outline, panel: Panel, gap: Length) -> F64? {
  best = try @options.first_where(option => can_follow(option.outline, earlier, false, panel, gap))
  best.cost - @options[0].cost
}

// The pins that a search makes room for, in order. It only places the speeches before `end`, which
// is where the first pin that it leaves out is.
pub type Agenda { reservations: List<Reservation>, pub readonly end: Size }

pub fn Agenda.new(speech_count: Size) -> Agenda { Agenda { reservations: [], end: speech_count } }

// Adds the next pin. If that plainly can't be kept, the agenda ends there instead.
pub fn Agenda.add(edit self, take next: Reservation, panel: Panel, gap: Length) {
  has_room = not next.options.is_empty() and @reservations.all(earlier => {
    earlier.options.any(option => next.cost_after(option.outline, panel, gap) is not none)
  })

  if has_room { @reservations.push(next) } else { @end = next.speech }
}

// Whether this speech or a later one is pinned.
pub fn Agenda.has_pin_from(self, speech: Size) -> Bool {
  @reservations.last() is some(last) and last.speech >= speech
}

// The reservations of the speeches after this one.
pub fn Agenda.after(self, speech: Size) -> [Reservation] {
  @reservations[@reservations.partition_point(reservation => reservation.speech <= speech)..]
}

// If a search started fewer speeches than it made room for, it has to be run again without the last
// pin, which mustn't take room from the others. Returns whether that's so.
pub fn Agenda.drop_unreached(edit self, started_count: Size) -> Bool {
  speech = @reservations.last()?.speech else return false
  if speech < started_count { return false }
  _ = @reservations.pop()
  @end = speech
  true
}
