// Whole layouts of random and extreme scenes, judged by the inspector.
import balloons { Direction, Lettering, Oval, Panel, Point, Rect, Region, Speech, Word, lay_out }
import random
import ./helpers/inspector { inspect }
import ./helpers/samples {
  exchange, face, large_frame, large_lettering, lettering, oval_at, panel_of, room,
}

const solo = panel_of(800, 600, [Point(400, 550)], [])

fn speech(speaker: Size, word_count: Size, width: Int = 40) -> Speech {
  Speech { speaker, words: List.filled_by(word_count, i => Word { text: "{i}", width }) }
}

fn placed_count(panel: Panel, speeches: [Speech], style: Lettering = large_lettering) -> Size {
  layout = lay_out(panel, speeches, style)
  inspect(layout, panel, speeches, style)
  layout.balloons.size
}

fn random_region(edit rng: random.Rng, near: Point) -> Region {
  (radius_x, radius_y) = (rng.between(10, 70), rng.between(10, 70))
  (x, y) = (near.x, near.y - rng.below(radius_y))
  if rng.chance(0.5) {
    return :oval(Oval { center: Point(x, y), radius_x, radius_y })
  }

  :rect(Rect { left: x - radius_x, top: y - radius_y, right: x + radius_x, bottom: y + radius_y })
}

// Some mouths are off the panel, some have no face, and some regions have no mouth.
fn scattered_panel(edit rng: random.Rng, direction: Direction) -> Panel {
  (right, bottom) = (rng.between(200, 600), rng.between(150, 450))
  var panel = Panel {
    frame: Rect { ..large_frame, right, bottom },
    mouths: [],
    keep_clear: [],
    direction,
  }

  for i in 0..rng.between(1, 5) {
    point = Point(rng.between(-40, right + 40), rng.between(-40, bottom + 40))
    if i == 0 or rng.chance(0.7) { panel.mouths.push(point) }
    if rng.chance(0.8) { panel.keep_clear.push(random_region(edit rng, point)) }
  }

  panel
}

test "a likely scene keeps every rule" (seed: u64, direction: Direction) {
  set_time_limit(120s)
  _ = inspect_random_scene(seed, direction)
}

test "a tail doesn't run into its own neck, in a scene where one did" {
  _ = inspect_random_scene(18446743751587004376, :right_to_left)
}

test "rounding a tail's tip doesn't turn it toward another face, in a scene where it did" {
  _ = inspect_random_scene(20200, :left_to_right)
}

test "no tail aims across a face that the frame cuts short, in scenes where one did" {
  _ = inspect_random_scene(each(274, 30768, 50484), :left_to_right)
}

test "100 fixed scenes get no fewer speeches than before" {
  set_time_limit(120s)
  var placed = 0
  for seed in 0..100 {
    placed += inspect_random_scene(u64(seed), Direction.all[seed % 2])
  }

  expect placed >= 281  // Raise this if the search gets better.
}

// Returns how many speeches were placed.
fn inspect_random_scene(seed: u64, direction: Direction) -> Size {
  var rng = random.new(seed)
  panel = scattered_panel(edit rng, direction)
  speeches = List.filled_by(rng.between(1, 6), _ => {
    speech(rng.below(panel.mouths.size), rng.between(1, 9), rng.between(10, 60))
  })

  style = Lettering { ..large_lettering, padding: rng.below(8), gap: rng.below(10) }
  count = placed_count(panel, speeches, style)

  // The first speech that's deferred didn't lose its place to those after it.
  if count + 1 < speeches.size {
    expect placed_count(panel, speeches[..count + 1], style) == count
  }

  count
}

type FewSpeeches = List<Speech> where it.size <= 3

test "any scene that the types allow keeps every rule" (
  panel: Panel,
  drawn: FewSpeeches,
  style: Lettering,
) {
  set_time_limit(120s)
  if panel.mouths.is_empty() { return }
  speeches = drawn
    .filter(said => not said.words.is_empty())
    .map(said => Speech { ..said, speaker: said.speaker % panel.mouths.size })

  _ = placed_count(panel, speeches, style)
}

test "four speeches fit a roomy panel, whoever speaks when" {
  panel = Panel {
    ..solo,
    mouths: [Point(200, 550), Point(600, 550)],
    direction: each(Direction.all),
  }

  speakers = [0, each(0, 1), each(0, 1), each(0, 1)]
  expect placed_count(panel, speakers.map(speaker => speech(speaker, 8))) == 4
}

test "a dialogue fits at any scale, even in a corner of the range of coordinates" {
  unit = each(1, 2, 20, 50_000)
  (left, top) = (1_000_000 - 40 * unit, -1_000_000)
  panel = Panel {
    ..solo,
    frame: Rect { left, top, right: left + 40 * unit, bottom: top + 30 * unit },
    mouths: [10, 40].map(x => Point(left + x * unit, top + 28 * unit)),
  }

  speeches = [0, 1, 1].map(speaker => speech(speaker, 6, 2 * unit))
  style = Lettering { line_height: unit, space_width: unit / 3, padding: 0, gap: 0 }
  expect placed_count(panel, speeches, style) == 3
}

test "speakers may be anywhere around the panel, or in the same place" {
  mouth = Point(each(-1_000_000, 0, 400, 800), each(-50, 0, 300, 1_000_000))
  expect placed_count(Panel { ..solo, mouths: [mouth, mouth] }, [speech(0, 3), speech(1, 3)]) == 2
}

test "words of no width still get a balloon" {
  expect placed_count(solo, [speech(0, 1, 0)], Lettering { ..large_lettering, padding: each(0, 4) })
    == 1
}

test "a long speech finds the flat shape that fits above the scenery" {
  wide = Rect { ..large_frame, right: 2400, bottom: 1200 }
  panel = Panel { ..solo, frame: wide, keep_clear: [:rect(Rect { ..wide, top: 90 })] }
  expect placed_count(panel, [speech(0, 50)]) == 1
}

test "a face that's off the panel isn't in a tail's way" {
  outside = Rect { left: -200, top: -1000, right: -100, bottom: 1000 }
  panel = Panel {
    ..solo,
    mouths: [Point(-400, 300), Point(-150, 300)],
    keep_clear: [:rect(outside)],
  }

  expect placed_count(panel, [speech(0, 3)]) == 1
}

test "even a packed panel keeps the gap around each balloon" {
  panel = Panel { ..solo, frame: Rect { ..large_frame, right: 160 }, mouths: [Point(80, 550)] }
  speeches = List.filled(12, speech(0, 1, 80))
  layout = lay_out(panel, speeches, Lettering { ..large_lettering, gap: 20 })
  ovals = layout.balloons.map(balloon => balloon.outline.oval)
  expect 6 <= ovals.size < 12
  for i, oval in ovals {
    expect oval.left() >= 20 and oval.right() <= 140 and oval.bottom() <= 530
    expect oval.top() >= 20 + if i == 0 { 0 } else { ovals[i - 1].bottom() }
  }
}

test "a word that's nearly as wide as an empty panel gets a balloon" {
  expect placed_count(solo, [speech(0, 1, each(600, 700, 760))]) == 1
}

test "a narrow panel takes a word on each line, however many there are" {
  panel = Panel {
    ..solo,
    frame: Rect { ..large_frame, right: 160, bottom: 4000 },
    mouths: [Point(80, 3990)],
  }

  expect placed_count(panel, [speech(0, each(1..=30), 80)]) == 1
}

test "a very slender balloon gets a tail from its end" {
  panel = Panel {
    ..solo,
    frame: Rect { ..large_frame, right: 46, bottom: 4000 },
    mouths: [Point(23, 4000)],
  }

  expect placed_count(panel, [speech(0, 36, 22)]) == 1
}

test "a flat balloon's tail doesn't end behind its own base" {
  panel = Panel { ..solo, frame: Rect { ..large_frame, bottom: 60 }, mouths: [Point(620, 20)] }
  layout = lay_out(panel, [speech(0, 10)], large_lettering)
  expect layout.balloons.first()?.outline.tail is some(tail)
    and tail.tip.x > max(tail.base_start.x, tail.base_end.x)
}

test "a tail doesn't point at another speaker who shares a region with its own" {
  (child, parent) = (Point(400, 520), Point(400, 400))
  figures = Rect { left: 330, top: 330, right: 470, bottom: 600 }
  panel = Panel { ..solo, mouths: [child, parent], keep_clear: [:rect(figures)] }
  layout = lay_out(panel, [speech(0, 4)], large_lettering)
  expect layout.balloons.first()?.outline.tail is some(tail) and (tail.tip.x - 400).abs() > 40
}

test "a tail that stops at scenery doesn't point at a mouth that's in no region" {
  scenery = [
    Rect { ..large_frame, top: 300, bottom: 400 },
    Rect { ..large_frame, top: 400, right: 300 },
    Rect { ..large_frame, top: 400, left: 500 },
  ]

  mouths = [Point(400, 550), Point(400, 450)]
  panel = Panel { ..solo, mouths, keep_clear: scenery.map(rect => :rect(rect)) }
  layout = lay_out(panel, [speech(0, 8, 60)], large_lettering)
  expect layout.balloons.first()?.outline.tail is some(tail) and (tail.tip.x - 400).abs() > 40
}

test "a horizon that's part of a huge oval leaves the sky free" {
  planet = Oval { center: Point(49_400, 497_900), radius_x: 500_000, radius_y: 500_000 }
  expect placed_count(Panel { ..solo, keep_clear: [:oval(planet)] }, [speech(0, 4)]) == 1
}

test "a panel that's far from the origin gets the same balloons, moved as far" {
  (x, y) = each((0, 0), (-1000, -2000))
  panel = Panel {
    ..room,
    frame: Rect { left: x, top: y, right: x + 520, bottom: y + 400 },
    mouths: [Point(x + 150, y + 260), Point(x + 400, y + 260)],
    keep_clear: [face(x + 150, y + 240), face(x + 400, y + 240)],
  }

  expect lay_out(panel, exchange, lettering).balloons.map(balloon => balloon.outline.oval)
    == [oval_at(x + 150, y + 116, 68, 34), oval_at(x + 400, y + 134, 30, 18)]
}
