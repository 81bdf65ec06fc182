// Panels in which a tail could end beside someone other than its speaker.
import balloons { Layout, Panel, Point, Region, Speech, lay_out }
import random
import ./helpers/inspector { inspect }
import ./helpers/samples { exchange, face, lettering, oval, panel_of, rect, room, says_whole }

fn inspected(panel: Panel, speeches: [Speech]) -> Layout {
  layout = lay_out(panel, speeches, lettering)
  inspect(layout, panel, speeches, lettering)
  layout
}

test "a child's tail doesn't end over the adult behind them" {
  regions = [rect(170, 70, 350, 400), oval(260, 110, 35, 40), oval(260, 295, 28, 32)]
  panel = panel_of(520, 400, [Point(260, 130), Point(260, 310)], regions)
  expect inspected(panel, exchange).balloons.size == 2
}

test "a tail doesn't end on a bystander's body" {
  mouths = [Point(136, 283), Point(326, 282), Point(594, 222)]
  bodies = [rect(82, 306, 190, 400), rect(244, 316, 408, 400), rect(548, 241, 640, 400)]
  faces = [oval(136, 261, 36, 45), oval(326, 248, 55, 68), oval(594, 203, 31, 38)]
  panel = Panel { ..panel_of(700, 400, mouths, bodies[..] + faces), direction: :right_to_left }
  layout = inspected(panel, [
    says_whole(1, "Wait, did you hear something?"),
    says_whole(0, "Then who left the light on?"),
    says_whole(1, "Wait, did you hear something?"),
    says_whole(1, "Then who left the light on?"),
    says_whole(0, "Where were you last night?"),
  ])

  expect layout.balloons.size >= 4
}

// Every free point is over 1.54 times as far from the second mouth as from the first.
const buried = panel_of(300, 520, [Point(150, 300), Point(150, 500)], [rect(0, 320, 300, 520)])

test "a speech with no honest place is deferred, with all that follow it" {
  speeches = exchange + [says_whole(0, "Huh?")]
  expect inspected(buried, speeches).deferred == speeches[1..]
}

test "a tail doesn't end beside someone who says nothing" {
  speeches = [says_whole(1, "Out.")]
  expect inspected(buried, speeches) == Layout { balloons: [], deferred: speeches }
}

test "a chain that never gets an honest tail is all deferred" {
  speeches = [
    says_whole(0, "Huh?"),
    says_whole(1, "Out."),
    says_whole(1, "Out."),
    says_whole(each(0, 1), "Huh?"),
  ]
  expect inspected(buried, speeches).deferred == speeches[1..]
}

test "a chain may start where its tail would mislead, if a later balloon takes the tail" {
  mouths = [Point(144, 197), Point(197, 339), Point(391, 282)]
  panel = panel_of(485, 400, mouths, [rect(65, 98, 440, 400)])
  speeches = [
    says_whole(1, "Where were you last night?"),
    says_whole(1, "Then who left the light on?"),
  ]
  layout = inspected(panel, speeches)
  expect layout.balloons.map(balloon => balloon.outline.tail is not none) == [false, true]
}

test "a voice from far off still gets its tail to the frame" {
  panel = panel_of(520, 400, [Point(150, 260), Point(5000, 100)], [face(150, 240)])
  layout = inspected(panel, exchange)
  expect layout.balloons.size == 2
  expect layout.balloons[1].outline.tail?.tip.x == 511
}

test "two voices from one mouth each get a tail" {
  panel = panel_of(520, 400, [Point(150, 260), Point(150, 260)], [face(150, 240)])
  layout = inspected(panel, exchange)
  expect layout.balloons.map(balloon => balloon.outline.tail is not none) == [true, true]
}

test "an ordinary exchange is all placed" {
  expect inspected(room, exchange + exchange + exchange).balloons.size == 6
}

type Protection = faces | figures | group

test "a crowd keeps every rule, however it's protected" (seed: u64, protection: Protection) {
  set_time_limit(120s)
  var rng = random.new(seed)
  mouths =
    List.filled_by(rng.between(2, 4), _ => { Point(rng.between(120, 400), rng.between(150, 380)) })

  regions: List<Region> = match protection {
    :faces => mouths.map(mouth => oval(mouth.x, mouth.y - 20, 35, 40))
    :figures => mouths.map(mouth => rect(mouth.x - 50, mouth.y - 60, mouth.x + 50, 400))
    :group => [rect(100, 120, 420, 400)]
  }

  speeches = (exchange + exchange).map(said => Speech { ..said, speaker: rng.below(mouths.size) })
  _ = inspected(panel_of(520, 400, mouths, regions), speeches)
}
