// Where the caller wants some of the balloons.
import ./geometry { Point }

// The first balloon of the speech at this position in the dialogue is centered on the point.
pub data Pin { speech: Int, center: Point }

// Each holds the position that the pin gave.
pub type PinError = no_such_speech(Int) | pinned_twice(Int)

pub PinError is Shown {
  fn text(self) -> Text {
    match self {
      :no_such_speech(speech) => "there's no speech {speech} to pin"
      :pinned_twice(speech) => "speech {speech} has more than one pin"
    }
  }
}

// The point, if any, that each speech is pinned to.
pub fn by_speech(pins: [Pin], speech_count: Size) -> List<Point?> fails PinError {
  var centers = no_pins(speech_count)
  for Pin { speech, center } in pins {
    if not (0 <= speech < speech_count) { fail :no_such_speech(speech) }
    if centers[speech] is not none { fail :pinned_twice(speech) }
    centers[speech] = center
  }

  centers
}

pub fn no_pins(speech_count: Size) -> List<Point?> { List<Point?>.filled(speech_count, none) }
