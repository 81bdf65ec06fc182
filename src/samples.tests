// Inputs that several modules' tests share.
import ./geometry { Oval, Point, Rect }
import ./scene { Direction, Lettering, Panel, Region, Speech, Word }

pub const lettering = Lettering { line_height: 20, space_width: 6, padding: 4, gap: 6 }
pub const frame = Rect { left: 0, top: 0, right: 800, bottom: 600 }

pub fn measured(text: Str) -> List<Word> {
  text.words().map(word => Word { text: word, width: 10 * word.size })
}

pub fn says(speaker: Size, text: Str) -> Speech { Speech { speaker, words: measured(text) } }

pub fn oval_at(x: Int, y: Int, radius_x: Int = 100, radius_y: Int = 50) -> Oval {
  Oval { center: Point(x, y), radius_x, radius_y }
}

// Each speaker has a protected face around their mouth.
pub fn panel_with(mouths: [Point], direction: Direction = :left_to_right) -> Panel {
  faces = mouths.map(mouth => Region.oval(oval_at(mouth.x, mouth.y - 30, 50, 60)))
  Panel { frame, mouths, keep_clear: faces, direction }
}
