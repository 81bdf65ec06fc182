// The order in which a reader meets balloons.
import ./geometry { Oval }
import ./scene { Direction }

pub fn reads_after(later: Oval, earlier: Oval, direction: Direction) -> Bool {
  // The reader's eye never has to go up, nor back unless it has dropped clear of the earlier one.
  claim if result { later.top() >= earlier.top() }
  claim if result and later.top() < earlier.bottom() {
    match direction {
      :left_to_right => later.left() > earlier.left() and later.right() > earlier.right()
      :right_to_left => later.left() < earlier.left() and later.right() < earlier.right()
    }
  }

  // Level balloons are never stacked: neither one's middle is over the other.
  claim if result and later.top() < earlier.bottom() {
    (later.center.x - earlier.center.x).abs() >= max(later.radius_x, earlier.radius_x)
  }

  is_below(later, earlier) or (is_level(later, earlier) and is_farther(later, earlier, direction))
}

// Whether it would, if the earlier one were tall enough.
pub fn could_read_after(later: Oval, earlier: Oval, direction: Direction) -> Bool {
  is_below(later, earlier) or is_farther(later, earlier, direction)
}

pub proof fn order_is_never_in_doubt(one: Oval, other: Oval, direction: Direction) {
  claim not (reads_after(one, other, direction) and reads_after(other, one, direction))
}

fn is_below(later: Oval, earlier: Oval) -> Bool { later.top() >= earlier.bottom() }

// Readers take the higher of two balloons first, so one that starts any higher isn't level.
fn is_level(later: Oval, earlier: Oval) -> Bool { earlier.top() <= later.top() < earlier.bottom() }

fn is_farther(later: Oval, earlier: Oval, direction: Direction) -> Bool {
  match direction {
    :left_to_right => is_right_of(later, earlier)
    :right_to_left => is_right_of(earlier, later)
  }
}

// Their boxes may overlap a little, so that ovals can nestle along a diagonal.
fn is_right_of(one: Oval, other: Oval) -> Bool {
  one.left() >= other.center.x and one.center.x >= other.right()
}
