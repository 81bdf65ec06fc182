// The part of a passage that one balloon holds, and what's left of a dialogue after it.
import ./geometry { Length }
import ./passage { Passage }
import ./scene { Speech, Word }

// It holds `words[start..end]` of the passage that's at position `speech` in the dialogue.
pub data Piece {
  speech: Size,
  start: Size,
  end: Size,
  has_mark_before: Bool = false,
  has_mark_after: Bool = false,
}

pub fn Piece.new(passages: [Passage], speech: Size, start: Size, end: Size) -> Piece {
  require speech < passages.size

  Piece { speech, start, end, has_mark_before: start == 0 and passages[speech].is_continued }
}

pub fn Piece.ends_sentence(self, passages: [Passage]) -> Bool {
  passages[@speech].has_sentence_end(@end)
}

pub fn Piece.can_end_panel(self, passages: [Passage]) -> Bool {
  @has_mark_after or @ends_sentence(passages)
}

// The piece as a speech of its own, or none if a mark makes a word wider than a word can be.
pub fn Piece.spoken(self, passages: [Passage], mark: Word) -> Speech? {
  passage = passages[@speech]
  var words = passage.words[@start..@end].map(word => Word { text: word.text, width: word.width })
  if @has_mark_before { words[0] = try joined(mark, words[0]) }
  if @has_mark_after {
    words[words.size - 1] = try joined(words[words.size - 1], mark)
  }

  Speech { speaker: passage.speaker, words }
}

fn joined(first: Word, second: Word) -> Word? {
  Word { text: first.text + second.text, width: try Length.of(first.width + second.width) }
}

// How far into the dialogue the pieces get, as a speech and a count of its words.
pub fn reach(pieces: [Piece]) -> (Size, Size) {
  last = pieces.last() else return (0, 0)
  (last.speech, last.end)
}

// The dialogue that's left after the pieces.
pub fn rest_after(pieces: [Piece], passages: [Passage]) -> List<Passage> {
  last = pieces.last() else return passages
  (passage, later) = (passages[last.speech], passages[last.speech + 1..])
  if last.end == passage.words.size { return later }
  rest = Passage {
    speaker: passage.speaker,
    words: passage.words[last.end..],
    is_continued: not last.ends_sentence(passages),
  }

  [rest] + later
}

// The pieces as far as the last sentence that ends in them. If none does, they end with a mark.
pub fn closed(pieces: [Piece], passages: [Passage]) -> List<Piece> {
  for index, piece in reverse pieces {
    for end in reverse piece.start + 1..piece.end + 1 {
      shorter = Piece { ..piece, end }
      if shorter.ends_sentence(passages) { return pieces[..index] + [shorter] }
    }
  }

  last = pieces.last() else return []
  pieces[..pieces.size - 1] + [Piece { ..last, has_mark_after: true }]
}
