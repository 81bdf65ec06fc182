// What the caller describes: the picture, what's said in it, and the size of the lettering.
import ./geometry { Length, Oval, Point, PositiveLength, Rect, Shape }

pub type Direction = left_to_right | right_to_left

// A part of the picture to keep clear, such as a face.
pub type Region = rect(Rect) | oval(Oval)

pub data Panel {
  frame: Rect,
  // One for each speaker. A voice from off the panel has one outside the frame.
  mouths: List<Point>,
  keep_clear: List<Region>,
  direction: Direction,
}

// The width is as measured in the caller's font. The text is only passed along.
pub data Word { text: Text, width: Length }

// The speaker is a position in the panel's `mouths`.
pub data Speech { speaker: Size, words: List<Word> }

pub data Lettering {
  line_height: PositiveLength,
  space_width: Length,
  padding: Length,  // What's added to each radius of the oval that just holds a balloon's lines.
  gap: Length,      // The least room between a balloon and another, a region, a mouth or the frame.
}

pub fn Region.shape(self) -> Shape {
  match self {
    :rect(rect) => rect.shape()
    :oval(oval) => :oval(oval)
  }
}

// Whether the point is inside or on the edge.
pub fn Region.holds(self, point: Point) -> Bool {
  match self {
    :rect(rect) => rect.holds(point)
    :oval(oval) => oval.holds(point)
  }
}
