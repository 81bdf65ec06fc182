// Lettering that's only a few units high, where rounding decides which balloons can have a tail.
import balloons {
  Breaking, BrokenLayout, Layout, Lettering, Oval, Panel, Passage, Point, Region, Word, WordLimit,
  lay_out, lay_out_broken,
}
import ./breaking { panel_of }
import ./divisions { preferred_pieces }
import ./first_word { rect }
import ./proofreader { as_speech, says }

fn oval(x: Int, y: Int, radius_x: Int, radius_y: Int) -> Region {
  :oval(Oval { center: Point(x, y), radius_x, radius_y })
}

// A character is as wide as a space.
data Scene { panel: Panel, passages: List<Passage>, lettering: Lettering, limit: WordLimit = 25 }

fn Scene.new(take panel: Panel, text: Str, line_height: Int, padding: Int = 0) -> Scene {
  lettering = Lettering { line_height, space_width: 1, padding, gap: 0 }
  Scene { panel, passages: [says(0, text, size: 1)], lettering }
}

fn Scene.broken(self) -> BrokenLayout {
  mark = Word { text: "...", width: 3 * @lettering.space_width }
  lay_out_broken(@panel, @passages, @lettering, Breaking { word_limit: @limit, mark })
}

// What `lay_out` does with the preferred division.
fn Scene.preferred(self) -> Layout {
  pieces = preferred_pieces(@passages, @limit)
  speeches = pieces.map(piece => as_speech(piece, @passages, @lettering.space_width))
  lay_out(@panel, speeches, @lettering)
}

fn expect_as_unbroken(scene: Scene, body: Region, tip: Point) {
  placed = scene.broken().balloons
  expect placed == scene.preferred().balloons
  expect Region.oval(placed[0].outline.oval) == body and placed[0].outline.tail?.tip == tip
}

test "a word in lettering one unit high is placed as it is without breaking" {
  panel = panel_of(7, 16, [Point(1, 2)], [rect(3, 6, 8, 9), oval(1, 1, 3, 2)])
  expect_as_unbroken(Scene(panel, "No.", 1), oval(3, 13, 3, 3), Point(2, 5))
}

test "so is one with padding" {
  panel = panel_of(32, 6, [Point(31, 2), Point(11, 5)], [oval(31, 1, 1, 2), oval(11, 4, 1, 1)])
  expect_as_unbroken(Scene(panel, "Fine.", 1, padding: 1), oval(19, 3, 7, 3), Point(28, 2))
}

test "so is one from off the panel" {
  panel = panel_of(12, 28, [Point(-2, -2)], [rect(5, 0, 8, 23), rect(0, 20, 0, 42)])
  expect_as_unbroken(Scene(panel, "Out.", 2), oval(5, 26, 4, 2), Point(0, 8))
}

test "a chain whose tail comes from a word one unit wide is placed" {
  mouths = [Point(26, 0), Point(17, 3), Point(24, 10), Point(24, 4)]
  panel = panel_of(28, 12, mouths, [oval(26, -2, 5, 4), oval(24, 8, 5, 2), oval(24, 2, 5, 1)])
  ovals = Scene(panel, "I know.", 2).broken().balloons.map(one => Region.oval(one.outline.oval))
  expect ovals == [oval(13, 3, 2, 2), oval(6, 7, 6, 2)]
}
