// What the caller gives to have speeches broken.
import ./geometry { Length }
import ./scene { Word }

// A speech that may be broken. It's continued if an earlier panel ended inside its first sentence.
pub data Passage { speaker: Size, words: List<PassageWord>, is_continued: Bool = false }

// A passage's last word ends a sentence, whatever it says here.
pub data PassageWord { text: Text, width: Length, ends_sentence: Bool = false }

pub type WordLimit = Int where it >= 1

pub data Breaking {
  word_limit: WordLimit,  // The most words in a balloon.
  mark: Word,             // Shows that a sentence runs from one panel into the next.
}

// Whether a sentence ends just before `words[at]`.
pub fn Passage.has_sentence_end(self, at: Size) -> Bool {
  require 1 <= at <= @words.size

  at == @words.size or @words[at - 1].ends_sentence
}

pub fn Passage.first_sentence_size(self) -> Size {
  claim result <= @words.size and (result > 0 or @words.is_empty())
  claim every i in 0..result - 1 { not @words[i].ends_sentence }
  claim result == @words.size or @words[result - 1].ends_sentence

  last = @words.find_where(word => word.ends_sentence) else return @words.size
  last + 1
}

pub fn Passage.first_sentence(self) -> Passage {
  Passage {
    speaker: @speaker,
    words: @words[..@first_sentence_size()],
    is_continued: @is_continued,
  }
}

// Whether this is the other's first few sentences.
pub spec fn Passage.starts(self, other: Passage) -> Bool {
  @speaker == other.speaker
    and @is_continued == other.is_continued
    and 1 <= @words.size <= other.words.size
    and @words == other.words[..@words.size]
    and other.has_sentence_end(@words.size)
}
