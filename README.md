# balloons

This package shapes and places the speech balloons of a comic panel, so that they read in the right order, avoid faces and point to their speakers. You give it a panel and a dialogue of measured words. It returns the ovals, lines of text and tails to draw, and the speeches that have to move to another panel. It can also break long speeches into joined balloons, and keep a balloon where you pin it.

## Laying out a panel
Add this folder to your project with `stet add DIR comics/balloons`. This program lays out a question and its answer:

```stet
import comics/balloons { Lettering, Oval, Panel, Point, Rect, Speech, Word, lay_out }

const panel = Panel {
  frame: Rect { left: 0, top: 0, right: 520, bottom: 400 },
  mouths: [Point(150, 260), Point(400, 260)],  // These are speakers 0 and 1.
  keep_clear: [
    :oval(Oval { center: Point(150, 240), radius_x: 40, radius_y: 50 }),
    :oval(Oval { center: Point(400, 240), radius_x: 40, radius_y: 50 }),
  ],
  direction: :left_to_right,
}

const lettering = Lettering { line_height: 18, space_width: 9, padding: 4, gap: 6 }

fn says(speaker: Size, text: Str) -> Speech {
  // Ask your font for the real widths, and round them up.
  words = text.words().map(word => Word { text: word, width: 9 * word.char_count() })
  Speech { speaker, words }
}

fn main() {
  dialogue = [says(0, "Where were you last night?"), says(1, "Out.")]
  layout = lay_out(panel, dialogue, lettering)
  for balloon in layout.balloons {
    Console.print("{balloon.outline.oval.center}: {balloon.lines.map(line => line.text())}")
  }

  Console.print("{layout.deferred.size} speeches need another panel.")
}
```

It prints:

    Point { x: 150, y: 116 }: ["Where", "were you last", "night?"]
    Point { x: 400, y: 134 }: ["Out."]
    0 speeches need another panel.

Lengths are whole numbers in any one unit, up to a million either way, and y grows downward. For positions finer than a pixel, use a smaller unit. A region to keep clear is an `:oval` or a `:rect`, and a voice from off the panel has a mouth outside the frame.

`layout.balloons[i]` holds speech i. Consecutive balloons from one speaker are joined into a *chain*, which has one tail.

| Field | What it holds |
|-|-|
| `outline.oval` | This is the balloon itself. |
| `outline.tail` | This triangle aims at the mouth. It stops half a line, and at least two units, short of the mouth, or of the first region or edge of the frame in its way. |
| `outline.neck` | These four corners join the balloon to the one before it in its chain. |
| `lines` | Each line has its `words`, and the `box` to draw them in. |

To draw a panel, stroke all the ovals, tails and necks, then fill them all, and then add the text.

If no place is found for a speech, it's deferred, along with all that follow it. Pass `layout.deferred` to the next panel. If a panel gets no balloons at all, trying it again won't help, since its first speech needs breaking, more room or a clear way to its speaker.

The demo letters a whole page, and demo/drawing.stet is a renderer to start from:

    stet build demo/main.stet -o tmp/demo && tmp/demo > tmp/page.svg

To call the package from Python, build it with `stet build --lib python -o dist/python`.

## Breaking long speeches
`lay_out` never splits a speech, but `lay_out_broken` does. It takes each speech as a `Passage`, whose words say whether they end a sentence. The package never guesses that from the text, though a speech's last word always ends one.

```stet
import comics/balloons {
  Breaking, Lettering, Panel, Passage, PassageWord, Point, Rect, Word, lay_out_broken,
}

const panel = Panel {
  frame: Rect { left: 0, top: 0, right: 200, bottom: 170 },
  mouths: [Point(100, 150)],
  keep_clear: [:rect(Rect { left: 0, top: 112, right: 200, bottom: 170 })],
  direction: :left_to_right,
}

const lettering = Lettering { line_height: 18, space_width: 9, padding: 4, gap: 6 }
const breaking = Breaking { word_limit: 25, mark: Word { text: "...", width: 27 } }

fn main() {
  text = "No. That is the worst plan I have ever heard, and I have heard all of yours."
  words = text.words().map(word => {
    PassageWord { text: word, width: 9 * word.char_count(), ends_sentence: word.ends_with(".") }
  })

  var dialogue: List<Passage> = [Passage { speaker: 0, words }]
  while not dialogue.is_empty() {
    layout = lay_out_broken(panel, dialogue, lettering, breaking)
    if layout.balloons.is_empty() { break }
    for balloon in layout.balloons {
      Console.print(balloon.lines.map(line => line.text()).join(" "))
    }

    dialogue = layout.deferred
  }
}
```

That takes three panels:

    No.
    That is the worst plan I have ever heard, and I...
    ...have heard all of yours.

- No balloon has more than `word_limit` words. The limit has to be at least 1, so check a number from outside with `WordLimit.of(n)`. Python raises `InvalidArgument` for a bad one.
- A speech may break after any sentence, or between any words of a sentence that's over the limit. Its pieces are ordinary balloons of one chain.
- The *preferred division* has the fewest balloons, then the most even ones, and then the earliest breaks. If all of it fits, you get the layout that `lay_out` gives those pieces, with one rare exception that NOTES.md describes. Otherwise other breaks are used if they place more words.
- A panel ends after a sentence. As a *last resort*, its first sentence may break between any words, and the panel may end inside it. The mark then follows the panel's last word, and the deferred rest has `is_continued` set. Any continued speech gets the mark before its first word.
- In a balloon's lines, a mark's text and width are already added to the word that it touches. Deferred words never have a mark.
- `layout.balloons[i]` holds `layout.pieces[i]`, which is the words `start..end` of the `speech` at that position in your dialogue. A piece also says whether it `has_mark_before` or `has_mark_after`.

## Pinning a balloon
`lay_out_pinned` and `lay_out_broken_pinned` take a list of pins as their last argument. A `Pin` has a speech's position in the dialogue, and the point to center its first balloon on. In the first program, import `Pin` and `lay_out_pinned`, and change the call to this:

```stet
  layout = lay_out_pinned(panel, dialogue, lettering, [Pin { speech: 1, center: Point(400, 70) }])
```

The reply is now on its pin, and the question has moved up so that it's still read first:

    Point { x: 150, y: 78 }: ["Where", "were you last", "night?"]
    Point { x: 400, y: 70 }: ["Out."]
    0 speeches need another panel.

- A pinned balloon is exactly on its point, or else its speech is deferred. A pin bends no other rule, so that happens if the point is on a face or outside the frame, or would spoil the reading order. Of two pins that clash, the earlier speech's is kept.
- The package still chooses the shape, the lines and the tail, and arranges the other balloons around the pinned ones. A pin doesn't change which division is preferred.
- Any number of speeches may have a pin, and the pins may come in any order.
- Pins belong to one call, so nothing in `deferred` carries one. A pin on a deferred speech takes no room, since the speeches before it are laid out as if the dialogue ended there.

## Errors
A call fails with a `SpeechError` if a speech has `:no_words` or an `:unknown_speaker`. It fails with a `PinError` if there's `:no_such_speech`, or one is `:pinned_twice`. Each error holds the speech's position in your dialogue, as you gave it.

## Limits
- The search tries many shapes, places and divisions, but not all. In a crowded panel it can defer what a person could squeeze in, and a mirrored panel may hold a different amount.
- A tail never enters a region, so a speaker who's deep inside one that they share may get no balloon. It's best to protect each face by itself, and not whole figures or a group.
- A tail may end somewhat nearer to another mouth than to its own, and an off-panel voice's may end right beside someone in the panel.
- A tail needs a line's height of room, and at least four units, between the oval's edge and whatever it stops short of. A pin that leaves less is deferred, unless another balloon of its chain has the tail.
- A short speech and a long one that are pinned at one height may not both be placed. The later one's top can't be higher than the earlier one's, and an oval is only stretched to about three times the height of its text.
- A panel doesn't stay empty if a pin could place its first word by itself, with its marks, but a very tight spot can be missed. That goes for any speech with breaking, and for a one-word speech without. In a frame of up to half a million square units, only a spot with under a unit to spare may be missed. In a larger one, a spot may be missed if the balloon can't move by a 350th of the frame's longer side, both across and down.

## What's proved
The proofs say that what's placed is right, and that nothing is lost. They don't say that anything is placed, or how fast.

These rules are checked on every call, and it's proved that no layout gets past the checks if it breaks one:
- Each balloon is below every earlier one, or level with it and farther along. NOTES.md defines those words.
- No balloon, tail or neck leaves the frame, or touches a protected region or any mouth, even a silent one in no region.
- No two balloons touch. A tail touches no balloon but its own, and a neck only the two that it joins. No tail or neck touches another.
- Each oval is at least the `gap` from the others, and from the frame, the regions and the mouths.
- Consecutive balloons are joined exactly when they have the same speaker. Every chain or lone balloon has exactly one tail, whose tip is within a unit of the line from its balloon's center to the speaker's mouth.
- If the speaker is in the frame, the tip is at most one and a half times as far from their mouth as from any other mouth in the frame or on its edge. Distances are straight lines, whatever lies between.
- The line from a tip to its mouth never meets another balloon, another mouth in the frame, or the line from another tailed balloon's center to a different mouth. Nor does it meet another speaker's face, which is a region, at least partly in the frame, that has their mouth and not this one. It may pass a neck, the edge of another tail, or scenery.

These are proved with no such check:
- Marks aside, the balloons' words followed by the deferred words are exactly your dialogue, each with its own speaker, and deferred words are unchanged. Without breaking, each balloon holds one whole speech.
- Each line's box is inside its oval, right under the line before, one line high, and as wide as its words, marks and spaces.
- With breaking, the word limit is kept, a panel never ends inside any sentence but its first, and marks and `is_continued` are set exactly as described above.
- With breaking, a first sentence that's placed whole when nothing follows it is placed whole whatever follows, given the same pin or none on the first speech.
- If a pinned speech gets any balloons, the first is exactly on its pin. Pinning balloons just where they'd be without pins never places less, though the others may move.
- A call fails exactly when it has a bad speech or pin. It never panics, and it always ends.

## What's only tested
- Speeches that fit are placed. The tests use scenes that are built around a known layout, compare the search with trying every place on a lattice, and look for a pin that could place the first word of an empty panel.
- Speeches break only where they may, and the preferred division is the best one and is used if it fits, with or without pins. In about one overflowing panel in 40, `lay_out` could place the same pieces and one more sentence.
- A chain is only deferred without a search, for want of a tail, if a search wouldn't have placed it.
- Without breaking, a first speech that's placed by itself is placed whatever follows.
- A pinned speech that's placed when the dialogue ends with it stays placed when its speaker has the next line. To save time, only the first two such pins that are lost are tried again, and not if a whole speech before them has no room.
- The order of the pins doesn't matter, and a deferred pin takes no room.
- An error gives the right reason and position.
- A tail stops where it should, and its line keeps clear of other mouths by the angle that NOTES.md gives.
- Lines are centered and padded, tails and necks have some width, and balloons sit near their speakers.
- Eighty sample layouts without pins stay as they are.

The tests in test/ also judge random layouts on the proved rules, with geometry of their own. Run them with `stet test --scripts`, which includes the time limits in timed_tests/, and run the proofs with `stet prove`.

## Speed
bench/main.stet gave these times on one machine. They hold in pixels and in any finer unit.

| Panel | Time |
|-|-|
| Four speeches all fit. | 0.02 s |
| It overflows after 10 balloons. | 0.3 s |
| It overflows after 21 balloons. | 3 s |
| It has a chain of 100 balloons. | 7 s |
| With breaking, it overflows after 85 words. | 0.15 s |
| With breaking, it overflows after 600 words. | 5 s |
| It has four pins, and overflows after 10 balloons. | 0.7 s |

The time depends little on how much is deferred, but it can grow with the square of the number of balloons placed, so a very large panel that overflows can take minutes. An ordinary panel with pins usually takes about a second at most, and a larger one can take a few times as long as it does without them.

A cramped panel with a few speakers and regions, and no room for its first word, takes half a second at most in any unit. One with hundreds of regions can take several seconds. A speech that can get no tail is usually deferred in under a second, even in a crowd. That can take several seconds if it has a million words, if only a balloon of one very short word could have the tail, or if the lettering is under about 10 units high.
