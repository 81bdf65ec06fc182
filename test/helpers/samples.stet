// Inputs that the tests share. It isn't a .tests file, so that the timed programs can import it.
import balloons {
  Direction, Lettering, Oval, Panel, Passage, PassageWord, Pin, Point, Rect, Region, Speech, Word,
}

pub fn oval_at(x: Int, y: Int, radius_x: Int = 100, radius_y: Int = 50) -> Oval {
  Oval { center: Point(x, y), radius_x, radius_y }
}

pub fn oval(x: Int, y: Int, radius_x: Int, radius_y: Int) -> Region {
  :oval(oval_at(x, y, radius_x, radius_y))
}

pub fn face(x: Int, y: Int) -> Region { oval(x, y, 40, 50) }

pub fn rect(left: Int, top: Int, right: Int, bottom: Int) -> Region {
  :rect(Rect { left, top, right, bottom })
}

pub fn panel_of(right: Int, bottom: Int, mouths: [Point], keep_clear: [Region]) -> Panel {
  Panel {
    frame: Rect { left: 0, top: 0, right, bottom },
    mouths,
    keep_clear,
    direction: :left_to_right,
  }
}

pub fn pin(speech: Int, x: Int, y: Int) -> Pin { Pin { speech, center: Point(x, y) } }

// Here and below, `size` is the width of a character.
pub fn lettering_of(size: Int) -> Lettering {
  Lettering { line_height: 2 * size, space_width: size, padding: 4, gap: 6 }
}

pub fn mark_of(size: Int) -> Word { Word { text: "...", width: 3 * size } }

pub fn says(speaker: Size, text: Str, is_continued: Bool = false, size: Int = 9) -> Passage {
  words = text.words().map(word => PassageWord {
    text: word,
    width: size * word.size,
    ends_sentence: word[word.size - 1] is '.' | '?' | '!',
  })

  Passage { speaker, words, is_continued }
}

// The same words, for a layout without breaking.
pub fn unbroken(passage: Passage) -> Speech {
  words = passage.words.map(word => Word { text: word.text, width: word.width })
  Speech { speaker: passage.speaker, words }
}

pub fn says_whole(speaker: Size, text: Str, size: Int = 9) -> Speech {
  unbroken(says(speaker, text, size: size))
}

pub const lettering = lettering_of(9)
pub const mark = mark_of(9)

pub const room =
  panel_of(520, 400, [Point(150, 260), Point(400, 260)], [face(150, 240), face(400, 240)])

pub const question = "Where were you last night?"
pub const exchange: List<Speech> = [says_whole(0, question), says_whole(1, "Out.")]
pub const retort = "That is the worst plan I have ever heard, and I have heard all of yours."

pub const plan =
  "Listen to me. We have ten minutes. The guards change at midnight. I am not going back. "

// The rest make a larger picture in round numbers, for tests that work out positions by hand.

pub const large_lettering = Lettering { line_height: 20, space_width: 6, padding: 4, gap: 6 }
pub const large_frame = Rect { left: 0, top: 0, right: 800, bottom: 600 }

pub fn large_speech(speaker: Size, text: Str) -> Speech { says_whole(speaker, text, size: 10) }
pub fn large_words(text: Str) -> List<Word> { large_speech(0, text).words }

// Each speaker has a protected face around their mouth.
pub fn large_panel(mouths: [Point], direction: Direction = :left_to_right) -> Panel {
  faces = mouths.map(mouth => oval(mouth.x, mouth.y - 30, 50, 60))
  Panel { frame: large_frame, mouths, keep_clear: faces, direction }
}
