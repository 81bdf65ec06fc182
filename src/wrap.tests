import /test/helpers/samples { large_frame, large_lettering, large_words, oval_at }
import ./geometry { max_coordinate }

const pangram = "the quick brown fox jumps over the lazy dog and then runs far away"

const everywhere = Rect {
  left: -max_coordinate,
  top: -max_coordinate,
  right: max_coordinate,
  bottom: max_coordinate,
}

fn best_lines(text: Str, room: Rect = large_frame) -> List<Text> {
  words = large_words(text)
  shape = wrappings(words, large_lettering, room)[0]
  oval = oval_at(0, 0, shape.radius_x, shape.radius_y)
  shape.lines(words, oval, large_lettering).map(line => line.text())
}

test "the middle lines are the longest" {
  expect best_lines(pangram)
    == ["the quick", "brown fox jumps", "over the lazy dog", "and then runs", "far away"]
}

test "there's a shape for each number of lines" {
  shapes = wrappings(large_words("one two three four"), large_lettering, large_frame)
  expect shapes.map(shape => shape.rows.size).sorted() == [1, 2, 3, 4]
}

test "a flat or narrow room gets a shape that fits it" {
  expect best_lines("one two three four", Rect { ..large_frame, bottom: 34 })
    == ["one two three four"]
  expect best_lines("one two six ten", Rect { ..large_frame, right: 60 })
    == ["one", "two", "six", "ten"]
}

test "a word that's wider than the room has no shape" {
  expect wrappings([Word { text: "Aaah", width: 801 }], large_lettering, large_frame).is_empty()
}

fn expect_every_word_inside(words: [Word], lettering: Lettering) {
  for shape in wrappings(words, lettering, everywhere) {
    oval = oval_at(0, 0, shape.radius_x, shape.radius_y)
    lines = shape.lines(words, oval, lettering)
    expect lines.flat_map(line => line.words) == words
    for index, line in lines {
      Rect { left, top, right, bottom } = line.box
      expect not line.words.is_empty()
      expect right - left
        == line.words.sum(word => word.width) + (line.words.size - 1) * lettering.space_width
      expect bottom - top == lettering.line_height
      expect index == 0 or top == lines[index - 1].box.bottom
      expect [left, right].all(x => oval.holds(Point(x, top)) and oval.holds(Point(x, bottom)))
    }
  }
}

test "every shape has each word once, in order, inside its oval" (
  words: List<Word>,
  lettering: Lettering,
) {
  expect_every_word_inside(words, lettering)
}

test "a long speech with very uneven words is still all inside" {
  words = List.filled_by(300, index => Word {
    text: "{index}",
    width: if index % 97 == 0 { 5000 } else { index % 7 },
  })

  expect_every_word_inside(words, Lettering { line_height: 7, space_width: 1, padding: 0, gap: 0 })
}
