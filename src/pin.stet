// Where the caller wants some of the balloons.
import ./geometry { Length, Point }
import ./outline { Outline }
import ./scene { Lettering, Panel }

// The first balloon of the speech at this position in the dialogue is centered on the point.
pub data Pin { speech: Int, center: Point }

// Each holds the position that the pin gave.
pub type PinError = no_such_speech(Int) | pinned_twice(Int)

pub PinError is Shown {
  fn text(self) -> Text {
    match self {
      :no_such_speech(speech) => "there's no speech {speech} to pin"
      :pinned_twice(speech) => "speech {speech} has more than one pin"
    }
  }
}

// Whether each pin is for a speech of its own.
pub spec fn are_valid(pins: [Pin], speech_count: Int) -> Bool {
  every i, pin in pins {
    0 <= pin.speech < speech_count and every j in 0..i { pins[j].speech != pin.speech }
  }
}

// The point, if any, that each speech is pinned to. Such a list is always called `pinned_at`, and
// only the caller's own is `pins`.
pub fn by_speech(pins: [Pin], speech_count: Size) -> List<Point?> fails PinError {
  claim fails == not are_valid(pins, speech_count)
  claim if fails :no_such_speech(speech) {
    not (0 <= speech < speech_count) and pins.any(pin => pin.speech == speech)
  }

  claim if fails :pinned_twice(speech) {
    any i in 0..pins.size {
      pins[i].speech == speech and any j in 0..i { pins[j].speech == speech }
    }
  }

  claim if succeeds {
    result.size == speech_count and every pin in pins { result[pin.speech] == pin.center }
  }

  claim if succeeds {
    every at, point in result {
      point is none or any pin in pins { pin.speech == at }
    }
  }

  var pinned_at = no_pins(speech_count)
  for i, Pin { speech, center } in pins {
    invariant every at, point in pinned_at {
      point is none or any j in 0..i { pins[j].speech == at }
    }

    if not (0 <= speech < speech_count) { fail :no_such_speech(speech) }
    if pinned_at[speech] is not none { fail :pinned_twice(speech) }
    pinned_at[speech] = center
  }

  pinned_at
}

pub fn no_pins(speech_count: Size) -> List<Point?> { List<Point?>.filled(speech_count, none) }

// The same pins, and one for the first speech.
pub fn with_first(center: Point, pinned_at: [Point?]) -> List<Point?> {
  List.filled_by(pinned_at.size, speech => if speech == 0 { center } else { pinned_at[speech] })
}

// The first pinned speech from this one on.
pub fn next_pinned(pinned_at: [Point?], from: Size) -> Size? {
  require from <= pinned_at.size
  claim if result is some(speech) {
    from <= speech < pinned_at.size and pinned_at[speech] is not none
  }

  from + try pinned_at[from..].find_where(pin => pin is not none)
}

// Whether each pinned speech has a balloon, which is on its pin.
pub fn are_met(pinned_at: [Point?], outlines: [Outline]) -> Bool {
  claim result == every i, pin in pinned_at {
    if pin is some(center) { i < outlines.size and outlines[i].oval.center == center }
  }

  for i, pin in pinned_at {
    if pin is not none and outlines.get(i)?.oval.center != pin { return false }
  }

  true
}

// Whether a balloon that starts with a word of this width would plainly be outside the frame, or on
// a region, if it had this center.
pub fn is_plainly_blocked(
  center: Point,
  word_width: Length,
  panel: Panel,
  lettering: Lettering,
) -> Bool {
  room = panel.frame.inset(lettering.gap) else return true
  (across, down) = (word_width / 2, lettering.line_height / 2)
  Point { x, y } = center
  if x - across < room.left
      or x + across > room.right
      or y - down < room.top
      or y + down > room.bottom {
    return true
  }

  [Point(x - across, y), Point(x + across, y), Point(x, y - down), Point(x, y + down), center].any(
    point => { panel.keep_clear.any(region => region.holds(point)) }
  )
}
