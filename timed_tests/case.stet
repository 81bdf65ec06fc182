// A layout that has to place enough words within a limit on its CPU time.
import balloons {
  Breaking, Lettering, Panel, Pin, Point, Rect, Region, WordLimit, lay_out_broken_pinned,
  lay_out_pinned,
}
import tasks
import /test/helpers/samples { lettering_of, mark_of, oval, panel_of, says, unbroken }

// This is all in pixels.
pub data Case {
  name: Text,
  panel: Panel,
  size: Int = 9,              // The width of a character.
  lines: List<(Size, Text)>,  // Each has its speaker.
  is_continued: Bool = false,
  is_broken: Bool = true,
  word_limit: WordLimit = 25,
  pins: List<Pin> = [],
  least_words: Size = 0,
  time_limit: Duration,
}

// Five rows of 20, each with a face of their own.
pub fn crowd() -> Panel {
  mouths = List.filled_by(100, i => Point(30 + 60 * (i % 20), 520 + 45 * (i / 20)))
  panel_of(1280, 720, mouths, mouths.map(mouth => oval(mouth.x, mouth.y - 8, 16, 20)))
}

// Prints what's wrong if it fails. `unit` is how many there are to a pixel.
pub fn Case.passes(self, unit: Int = 1) -> Bool {
  limits = tasks.Limits { cpu: :total(@time_limit) }
  count = tasks.isolated(limits: limits, () => @words_placed(unit)) catch tasks.StopReport(_) {
    Console.print("{@name}, times {unit}: stopped after {@time_limit}")
    return false
  }

  if count < @least_words {
    Console.print("{@name}, times {unit}: only {count} words were placed")
  }

  count >= @least_words
}

fn Case.words_placed(self, unit: Int) -> Int {
  panel = Panel {
    frame: scaled_rect(@panel.frame, unit),
    mouths: @panel.mouths.map(mouth => scaled_point(mouth, unit)),
    keep_clear: @panel.keep_clear.map(region => scaled_region(region, unit)),
    direction: @panel.direction,
  }

  size = @size * unit
  lettering = Lettering { ..lettering_of(size), padding: 4 * unit, gap: 6 * unit }
  passages = @lines.map(((speaker, text)) => says(speaker, text, @is_continued, size))
  pins = @pins.map(pin => Pin { ..pin, center: scaled_point(pin.center, unit) })
  placed = if @is_broken {
    breaking = Breaking { word_limit: @word_limit, mark: mark_of(size) }
    lay_out_broken_pinned(panel, passages, lettering, breaking, pins).balloons
  } else {
    lay_out_pinned(panel, passages.map(unbroken), lettering, pins).balloons
  }

  placed.sum(balloon => balloon.lines.sum(line => line.words.size))
}

fn scaled_point(point: Point, unit: Int) -> Point { Point(point.x * unit, point.y * unit) }

fn scaled_rect(rect: Rect, unit: Int) -> Rect {
  Rect { left, top, right, bottom } = rect
  Rect { left: left * unit, top: top * unit, right: right * unit, bottom: bottom * unit }
}

fn scaled_region(region: Region, unit: Int) -> Region {
  match region {
    :rect(rect) => :rect(scaled_rect(rect, unit))
    :oval(shape) => {
      Point { x, y } = scaled_point(shape.center, unit)
      oval(x, y, shape.radius_x * unit, shape.radius_y * unit)
    }
  }
}
