import random
import ./passage { PassageWord }

// The last word isn't said to end a sentence.
fn passage_of(sentence_lengths: [Int]) -> Passage {
  var words = sentence_lengths.flat_map(length => {
    List.filled_by(length, i => PassageWord { text: "", width: 1, ends_sentence: i == length - 1 })
  })

  words[words.size - 1].ends_sentence = false
  Passage { speaker: 0, words }
}

test "only a sentence that's over the limit breaks inside" {
  expect allowed_breaks(passage_of([3, 4, 1]), 4) == [0, 3, 7, 8]
  expect allowed_breaks(passage_of([3, 4, 1]), 3) == [0, 3, 4, 5, 6, 7, 8]
}

test "the fewest balloons come first, then the most even, and then the earliest breaks" {
  expect preferred_breaks(passage_of([3, 4, 5, 5]), each(17, Int.max_value())) == [0, 17]
  expect preferred_breaks(passage_of([3, 4, 5, 5]), 12) == [0, 7, 17]
  expect preferred_breaks(passage_of([16]), 6) == [0, 5, 10, 16]
  expect preferred_breaks(passage_of([1, 16]), 10) == [0, 8, 17]
}

// Every division that goes on from these breaks.
fn divisions_from(breaks: List<Size>, sentence_lengths: [Int], limit: Int) -> List<List<Size>> {
  last = breaks[breaks.size - 1]
  if last == sentence_lengths.sum() { return [breaks] }
  var found = List<List<Size>>(), at = 0
  for length in sentence_lengths {
    for word in 1..=length {
      at += 1
      if last < at <= last + limit and (word == length or length > limit) {
        found.append(divisions_from(breaks + [at], sentence_lengths, limit))
      }
    }
  }

  found
}

test "the preferred division is the best of them all" {
  var rng = random.new(1)
  for _ in 0..2000 {
    lengths = List.filled_by(rng.between(1, 4), _ => rng.between(1, 4))
    limit = rng.between(1, 8)
    best = divisions_from([0], lengths, limit).min_by(breaks => rank(breaks))
    expect preferred_breaks(passage_of(lengths), limit) == best
  }
}

fn rank(breaks: List<Size>) -> (Int, Int, List<Size>) {
  squares = List.filled_by(breaks.size - 1, i => (breaks[i + 1] - breaks[i]).pow(2))
  (breaks.size, squares.sum(), breaks)
}

test "a long passage is divided as it is by trying every pair of breaks" (seed: u64) {
  var rng = random.new(seed)
  (limit, longest) = (rng.between(1, 40), rng.between(1, 60))
  passage = passage_of(List.filled_by(rng.between(1, 300 / longest), _ => rng.between(1, longest)))

  // The best division from each break onward, with the earliest break last.
  var endings: List<List<Size>> = [[passage.words.size]]
  for start in allowed_breaks(passage, limit).reversed()[1..] {
    choices = endings.filter(ending => ending[0] - start <= limit).map(ending => [start] + ending)
    endings.push(choices.min_by(breaks => rank(breaks)) else panic("no break is in reach"))
  }

  expect preferred_breaks(passage, limit) == endings.last()
}
