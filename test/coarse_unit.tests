// Lettering that's only a few units high, where rounding decides which balloons can have a tail.
import balloons {
  Breaking, BrokenLayout, Layout, Lettering, Panel, Point, Rect, Region, Word, lay_out,
  lay_out_broken,
}
import random
import ./helpers/layouts { preferred_pieces, texts }
import ./helpers/proofreader { as_speech }
import ./helpers/random_scenes { Scene, any_scene, just_enough }
import ./helpers/samples { oval, panel_of, rect, says }

fn Scene.new(take panel: Panel, text: Str, line_height: Int, padding: Int = 0) -> Scene {
  lettering = Lettering { line_height, space_width: 1, padding, gap: 0 }
  Scene { panel, passages: [says(0, text, size: 1)], lettering }
}

fn Scene.broken(self) -> BrokenLayout {
  mark = Word { text: "...", width: 3 * @lettering.space_width }
  lay_out_broken(@panel, @passages, @lettering, Breaking { word_limit: @limit, mark })
}

// What `lay_out` does with the preferred division.
fn Scene.preferred(self) -> Layout {
  pieces = preferred_pieces(@passages, @limit)
  speeches = pieces.map(piece => as_speech(piece, @passages, @lettering.space_width))
  lay_out(@panel, speeches, @lettering)
}

fn expect_as_unbroken(scene: Scene, body: Region, tip: Point) {
  placed = scene.broken().balloons
  expect placed == scene.preferred().balloons
  expect Region.oval(placed[0].outline.oval) == body and placed[0].outline.tail?.tip == tip
}

test "a word in lettering one unit high is placed as it is without breaking" {
  panel = panel_of(7, 16, [Point(1, 2)], [rect(3, 6, 8, 9), oval(1, 1, 3, 2)])
  expect_as_unbroken(Scene(panel, "No.", 1), oval(3, 13, 3, 3), Point(2, 5))
}

test "a word in coarse lettering with padding is placed as it is without breaking" {
  panel = panel_of(32, 6, [Point(31, 2), Point(11, 5)], [oval(31, 1, 1, 2), oval(11, 4, 1, 1)])
  expect_as_unbroken(Scene(panel, "Fine.", 1, padding: 1), oval(19, 3, 7, 3), Point(28, 2))
}

test "a word in coarse lettering from off the panel is placed as it is without breaking" {
  panel = panel_of(12, 28, [Point(-2, -2)], [rect(5, 0, 8, 23), rect(0, 20, 0, 42)])
  expect_as_unbroken(Scene(panel, "Out.", 2), oval(5, 26, 4, 2), Point(0, 8))
}

test "a chain whose tail comes from a word one unit wide is placed" {
  mouths = [Point(26, 0), Point(17, 3), Point(24, 10), Point(24, 4)]
  panel = panel_of(28, 12, mouths, [oval(26, -2, 5, 4), oval(24, 8, 5, 2), oval(24, 2, 5, 1)])
  ovals = Scene(panel, "I know.", 2).broken().balloons.map(one => Region.oval(one.outline.oval))
  expect ovals == [oval(13, 3, 2, 2), oval(6, 7, 6, 2)]
}

fn Scene.cropped(self, right: Int, bottom: Int) -> Scene {
  Scene { ..self, panel: Panel { ..@panel, frame: Rect { ..@panel.frame, right, bottom } } }
}

// Crops a scene until its preferred division only just fits. Returns false if that never did.
fn try_tight_scene(seed: u64, unit: Int) -> Bool {
  var rng = random.new(seed)
  scene = any_scene(edit rng, unit)
  if not scene.preferred().deferred.is_empty() { return false }
  frame = scene.panel.frame
  right =
    just_enough(frame.right, x => scene.cropped(x, frame.bottom).preferred().deferred.is_empty())
  bottom = just_enough(frame.bottom, y => scene.cropped(right, y).preferred().deferred.is_empty())
  tight = scene.cropped(right, bottom)
  layout = tight.broken()
  expect layout.deferred.is_empty()

  // If the first piece is one word that only a pin finds a place, another division may be used,
  // since every word is placed either way.
  pieces = preferred_pieces(tight.passages, tight.limit)
  if layout.pieces == pieces or pieces[0].end > 1 {
    expect layout.balloons == tight.preferred().balloons
  }

  true
}

test "a preferred division that only just fits is the layout, in any unit" (seed: u64) {
  set_time_limit(120s)
  _ = try_tight_scene(seed, each(1, 2, 9, 64, 20_000))
}

test "a preferred division that only just fits is the layout, in 1,000 fixed coarse scenes" {
  set_time_limit(120s)
  var fitting = 0
  for seed in 0..1000 {
    if try_tight_scene(u64(seed), 1) { fitting += 1 }
  }

  expect fitting > 400  // The rest test nothing.
}

test "a preferred division is used though only a pin finds its first word a place" {
  regions = [oval(15, 2, 5, 5), rect(0, 22, 1, 38), rect(27, 6, 33, 29)]
  panel = Panel { ..panel_of(28, 28, [Point(15, 4)], regions), direction: :right_to_left }
  scene = Scene { ..Scene(panel, "Unbelievable, I say.", 1), limit: 1 }
  expect scene.preferred().deferred.is_empty()
  expect scene.broken().balloons == scene.preferred().balloons
}

test "a first word is placed though an oval that only just spans it could have no tail" {
  panel = panel_of(31, 11, [Point(31, 3), Point(10, 8)], [oval(31, 2, 3, 4)])
  scene = Scene(panel, "Unbelievable!", 1, padding: 1)
  expect scene.preferred().deferred.is_empty() and scene.broken().deferred.is_empty()
}

test "another whole division is kept if only a pin finds the preferred one's lone word a place" {
  scene = Scene { ..Scene(panel_of(12, 14, [Point(24, 12)], []), "Fine, I say.", 2), limit: 2 }
  layout = scene.broken()
  expect texts(layout) == ["Fine, I", "say."] and layout.deferred.is_empty()
  expect preferred_pieces(scene.passages, 2).map(piece => piece.end) == [1, 3]
  expect scene.preferred().deferred.is_empty()
}
