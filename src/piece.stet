// The part of a passage that one balloon holds, and what's left of a dialogue after it.
import ./geometry { Length }
import ./passage { Passage }
import ./scene { Speech, Word }

// It holds `words[start..end]` of the passage that's at position `speech` in the dialogue.
pub data Piece {
  speech: Size,
  start: Size,
  end: Size,
  has_mark_before: Bool = false,
  has_mark_after: Bool = false,
}

pub spec fn Piece.is_in(self, passages: [Passage]) -> Bool {
  @speech < passages.size and @start < @end <= passages[@speech].words.size
}

// The first piece starts the dialogue, and each other starts where the one before it ends.
pub spec fn are_consecutive(pieces: [Piece], passages: [Passage]) -> Bool {
  (every piece in pieces { piece.is_in(passages) }) and every i, piece in pieces {
    if i == 0 {
      piece.speech == 0 and piece.start == 0
    } else {
      pieces[i - 1].leads_to(piece.speech, piece.start, passages)
    }
  }
}

// No piece is of a later speech than the last, and each speech has just one that starts it.
pub proof fn keep_their_order(pieces: [Piece], passages: [Passage]) {
  require are_consecutive(pieces, passages)
  claim every later in 0..pieces.size {
    every earlier in 0..later {
      pieces[earlier].speech < pieces[later].speech
        or (pieces[earlier].speech == pieces[later].speech and pieces[later].start > 0)
    }
  }

  if pieces.size > 0 { keep_their_order(pieces[..pieces.size - 1], passages) }
}

// Each speech, as far as the last piece's, has a piece that starts it.
pub proof fn start_every_speech(pieces: [Piece], passages: [Passage]) {
  require are_consecutive(pieces, passages)
  claim if pieces.last() is some(last) {
    every speech in 0..last.speech + 1 {
      any i in 0..pieces.size { pieces[i].speech == speech and pieces[i].start == 0 }
    }
  }

  if pieces.size > 0 { start_every_speech(pieces[..pieces.size - 1], passages) }
}

// Whether the next word after the piece is this one.
pub spec fn Piece.leads_to(self, speech: Int, word: Int, passages: [Passage]) -> Bool {
  @is_in(passages)
    and if @end == passages[@speech].words.size {
      speech == @speech + 1 and word == 0
    } else {
      speech == @speech and word == @end
    }
}

pub spec fn Piece.ends_inside_first_sentence(self, passages: [Passage]) -> Bool {
  @is_in(passages) and @speech == 0 and every i in 0..@end {
    i + 1 < passages[0].words.size and not passages[0].words[i].ends_sentence
  }
}

pub spec fn Piece.is_allowed(self, passages: [Passage], limit: Int) -> Bool {
  @is_in(passages)
    and @end - @start <= limit
    and @has_mark_before == (@start == 0 and passages[@speech].is_continued)
    and if @has_mark_after { @ends_inside_first_sentence(passages) }
}

// Whether a panel may begin with these pieces.
pub spec fn can_begin(pieces: [Piece], passages: [Passage], limit: Int) -> Bool {
  are_consecutive(pieces, passages) and every i, piece in pieces {
    piece.is_allowed(passages, limit) and if piece.has_mark_after { i == pieces.size - 1 }
  }
}

// Whether a panel may begin with these pieces, and go on from `at` words into this speech.
pub spec fn go_on_to(
  pieces: [Piece],
  speech: Int,
  at: Int,
  passages: [Passage],
  limit: Int,
) -> Bool {
  last = pieces.last() else return speech == 0 and at == 0
  can_begin(pieces, passages, limit)
    and not last.has_mark_after
    and if at == 0 {
      last.leads_to(speech, 0, passages)
    } else {
      last.speech == speech and last.end == at
    }
}

// Whether these are the piece's words, with each mark's text and width added to its word's.
pub spec fn Piece.reads(self, words: [Word], passages: [Passage], mark: Word) -> Bool {
  opaque

  @is_in(passages) and words.size == @end - @start and every i, word in words {
    given = passages[@speech].words[@start + i]
    blank = Word { text: "", width: 0 }
    opening = if @has_mark_before and i == 0 { mark } else { blank }
    closing = if @has_mark_after and i == words.size - 1 { mark } else { blank }
    word.text.bytes == opening.text.bytes + given.text.bytes + closing.text.bytes
      and word.width == opening.width + given.width + closing.width
  }
}

pub fn Piece.new(passages: [Passage], speech: Size, start: Size, end: Size) -> Piece {
  require speech < passages.size

  Piece { speech, start, end, has_mark_before: start == 0 and passages[speech].is_continued }
}

pub fn Piece.ends_sentence(self, passages: [Passage]) -> Bool {
  proved require @is_in(passages)

  passages[@speech].has_sentence_end(@end)
}

pub fn Piece.can_end_panel(self, passages: [Passage]) -> Bool {
  proved require @is_in(passages)

  @has_mark_after or @ends_sentence(passages)
}

// The piece as a speech of its own, or none if a mark makes a word wider than a word can be.
pub fn Piece.spoken(self, passages: [Passage], mark: Word) -> Speech? {
  proved require @is_in(passages)
  claim if result is some(speech) {
    speech.speaker == passages[@speech].speaker and @reads(speech.words, passages, mark)
  }

  passage = passages[@speech]
  var words = passage.words[@start..@end].map(word => Word { text: word.text, width: word.width })
  if @has_mark_before { words[0] = try joined(mark, words[0]) }
  if @has_mark_after {
    words[words.size - 1] = try joined(words[words.size - 1], mark)
  }

  Speech { speaker: passage.speaker, words }
}

fn joined(first: Word, second: Word) -> Word? {
  Word { text: first.text + second.text, width: try Length.of(first.width + second.width) }
}

// How far into the dialogue the pieces get, as a speech and a count of its words.
pub fn reach(pieces: [Piece]) -> (Size, Size) {
  last = pieces.last() else return (0, 0)
  (last.speech, last.end)
}

// Whether `rest` is just what follows the pieces, and is flagged if they end inside a sentence.
pub spec fn is_rest(rest: [Passage], pieces: [Piece], passages: [Passage]) -> Bool {
  last = pieces.last() else return rest == passages
  if not last.is_in(passages) { return false }
  (cut, later) = (passages[last.speech], passages[last.speech + 1..])
  if last.end == cut.words.size { return rest == later }
  rest.size > 0
    and rest[0].speaker == cut.speaker
    and rest[0].words == cut.words[last.end..]
    and rest[0].is_continued == not cut.words[last.end - 1].ends_sentence
    and rest[1..] == later
}

// The dialogue that's left after the pieces.
pub fn rest_after(pieces: [Piece], passages: [Passage]) -> List<Passage> {
  proved require are_consecutive(pieces, passages)
  claim is_rest(result, pieces, passages)

  last = pieces.last() else return passages
  (passage, later) = (passages[last.speech], passages[last.speech + 1..])
  if last.end == passage.words.size { return later }
  rest = Passage {
    speaker: passage.speaker,
    words: passage.words[last.end..],
    is_continued: not last.ends_sentence(passages),
  }

  [rest] + later
}

// The pieces as far as the last sentence that ends in them. If none does, they end with a mark.
pub fn closed(pieces: [Piece], passages: [Passage]) -> List<Piece> {
  proved require are_consecutive(pieces, passages)
  claim result.size <= pieces.size and are_consecutive(result, passages)
  claim every limit: Int {
    if can_begin(pieces, passages, limit) { can_begin(result, passages, limit) }
  }

  claim if result.last() is some(last) { last.can_end_panel(passages) }

  for index, piece in reverse pieces {
    for end in reverse piece.start + 1..piece.end + 1 {
      invariant ends_no_sentence(piece, end - 1, passages)

      shorter = Piece { ..piece, end }
      if shorter.ends_sentence(passages) { return pieces[..index] + [shorter] }
    }
  }

  last = pieces.last() else return []
  proof stays_in_first_sentence(pieces, passages, pieces.size - 1)
  pieces[..pieces.size - 1] + [Piece { ..last, has_mark_after: true }]
}

spec fn ends_no_sentence(piece: Piece, from: Int, passages: [Passage]) -> Bool {
  piece.is_in(passages) and from >= 0 and every i in from..piece.end {
    i + 1 < passages[piece.speech].words.size and not passages[piece.speech].words[i].ends_sentence
  }
}

proof fn stays_in_first_sentence(pieces: [Piece], passages: [Passage], index: Int) {
  require are_consecutive(pieces, passages), 0 <= index < pieces.size
  require every piece in pieces { ends_no_sentence(piece, piece.start, passages) }
  claim pieces[index].ends_inside_first_sentence(passages)

  if index > 0 { stays_in_first_sentence(pieces, passages, index - 1) }
}
