# balloons

Shapes and places the speech balloons of a comic panel, so that they read in the right order, avoid faces and point to their speakers. You give it a panel and a dialogue of measured words. It returns ovals, lines of text and tails to draw, and the speeches that have to move to another panel. If you ask, it breaks long speeches into joined balloons, and carries the rest over. You can also pin any balloon where you want it.

## Using it
Add this folder with `stet add DIR comics/balloons`.

```stet
import comics/balloons { Lettering, Oval, Panel, Point, Rect, Speech, Word, lay_out }

fn says(speaker: Size, text: Str) -> Speech {
  // Ask your font for the real widths, and round them up.
  words = text.words().map(word => Word { text: word, width: 9 * word.char_count() })
  Speech { speaker, words }
}

fn main() {
  panel = Panel {
    frame: Rect { left: 0, top: 0, right: 500, bottom: 350 },
    mouths: [Point(120, 300), Point(380, 300)],  // Speakers 0 and 1.
    keep_clear: [
      :oval(Oval { center: Point(120, 280), radius_x: 40, radius_y: 50 }),
      :rect(Rect { left: 340, top: 230, right: 420, bottom: 330 }),
    ],
    direction: :left_to_right,
  }

  lettering = Lettering { line_height: 18, space_width: 9, padding: 4, gap: 8 }
  layout = lay_out(panel, [says(0, "Where is the ship?"), says(1, "In my greenhouse.")], lettering)
  for balloon in layout.balloons {
    Console.print("{balloon.outline.oval}")
    for line in balloon.lines { Console.print("  {line.text()}") }
  }

  Console.print("{layout.deferred.size} speeches need another panel")
}
```

`layout.balloons[i]` holds speech i:

| Field | What it is |
|-|-|
| `outline.oval` | The balloon. |
| `outline.tail` | A triangle that aims at the mouth. It stops half a line, and at least two units, short of that, or of the first region or edge of the frame in its way. |
| `outline.neck` | Four corners that join the balloon to the one before, if that has the same speaker. Only one balloon of such a chain has a tail. |
| `lines` | Each line's `words`, and the `box` to draw them in. |

- **To draw them,** stroke all the ovals, tails and necks, then fill them all, and then add the text.
- **Pass `layout.deferred` to the next panel.** If a panel gets no balloons at all, its first speech needs to be broken (see below), or given more room or a clear way to its speaker, so don't try the same one again.
- **Lengths are whole numbers** in any one unit, and y grows downward. They go up to a million either way, which keeps the arithmetic exact. For finer positions than pixels, use a smaller unit.
- **A voice from off the panel** has a mouth outside the frame.
- `lay_out` fails if a speech has no words, or its speaker has no mouth.

The demo letters a whole page, whose last two panels share a broken speech, and demo/drawing.stet is a renderer to start from:

    stet build demo/main.stet -o tmp/demo && tmp/demo > tmp/page.svg

For Python, `stet build --lib python -o dist/python` builds a package that has `lay_out`, `lay_out_broken` and their pinned forms.

## Breaking long speeches
`lay_out` never splits a speech. `lay_out_broken` does, and takes each one as a `Passage`, whose words say whether they end a sentence. The package never guesses that from the text, but a speech's last word always ends one.

```stet
import comics/balloons {
  Breaking, Lettering, Panel, Passage, PassageWord, Point, Rect, Word, lay_out_broken,
}

fn says(speaker: Size, text: Str) -> Passage {
  words = text.words().map(word => {
    PassageWord { text: word, width: 9 * word.char_count(), ends_sentence: word.ends_with(".") }
  })

  Passage { speaker, words }
}

fn main() {
  panel = Panel {
    frame: Rect { left: 0, top: 0, right: 200, bottom: 170 },
    mouths: [Point(100, 150)],
    keep_clear: [:rect(Rect { left: 0, top: 112, right: 200, bottom: 170 })],
    direction: :left_to_right,
  }

  lettering = Lettering { line_height: 18, space_width: 9, padding: 4, gap: 6 }
  breaking = Breaking { word_limit: 25, mark: Word { text: "...", width: 27 } }
  var dialogue: List<Passage> = [
    says(0, "No. That is the worst plan I have ever heard, and I have heard all of yours."),
  ]

  while not dialogue.is_empty() {
    layout = lay_out_broken(panel, dialogue, lettering, breaking)
    if layout.balloons.is_empty() { break }  // Not even one word has a place in this panel.
    for balloon in layout.balloons {
      Console.print(balloon.lines.map(line => line.text()).join(" "))
    }

    dialogue = layout.deferred
  }
}
```

That takes three panels:

    No.
    That is the worst plan I have ever heard, and I...
    ...have heard all of yours.

- **No balloon has more than `word_limit` words.** Its type refuses less than 1, so check a number from outside with `WordLimit.of(n)`. Python raises `InvalidArgument`.
- **A speech may break** after any sentence, or between any words of a sentence that's over the limit. The pieces are ordinary balloons of one chain.
- **The preferred division** has the fewest balloons, then the most even ones, and then the earliest breaks. If all of it fits, the layout is the one that `lay_out` gives those pieces, with one rare exception under Limits. Otherwise other breaks are used, if they place more words.
- **A panel ends after a sentence.** As a last resort, its first sentence may break between any words, and the panel may end inside it. The mark then follows its last word, and the deferred rest has `is_continued` set, which puts the mark before its first word.
- **`layout.pieces[i]` tells what `layout.balloons[i]` holds:** the words `start..end` of the `speech` at that position in your dialogue, and whether it `has_mark_before` or `has_mark_after`. Errors give the same positions.
- **Draw the balloons as usual.** In their lines, a mark's text and width are already added to the word that it touches. Deferred words never have one.

## Pinning a balloon
`lay_out_pinned` and `lay_out_broken_pinned` take a list of pins as their last argument. A `Pin` has a speech's position in the dialogue, and the point that its balloon's oval is to be centered on.

```stet
import comics/balloons { Lettering, Oval, Panel, Pin, Point, Rect, Speech, Word, lay_out_pinned }

fn says(speaker: Size, text: Str) -> Speech {
  words = text.words().map(word => Word { text: word, width: 9 * word.char_count() })
  Speech { speaker, words }
}

fn main() {
  panel = Panel {
    frame: Rect { left: 0, top: 0, right: 520, bottom: 400 },
    mouths: [Point(150, 260), Point(400, 260)],
    keep_clear: [
      :oval(Oval { center: Point(150, 240), radius_x: 40, radius_y: 50 }),
      :oval(Oval { center: Point(400, 240), radius_x: 40, radius_y: 50 }),
    ],
    direction: :left_to_right,
  }

  lettering = Lettering { line_height: 18, space_width: 9, padding: 4, gap: 6 }
  dialogue = [says(0, "Where were you last night?"), says(1, "Out.")]
  layout = lay_out_pinned(panel, dialogue, lettering, [Pin { speech: 1, center: Point(400, 70) }])
  for balloon in layout.balloons { Console.print("{balloon.outline.oval.center}") }
}
```

The reply is on its pin, and the question has moved up so that it's still read first:

    Point { x: 150, y: 78 }
    Point { x: 400, y: 70 }

- **A pinned balloon is exactly on its point, or its speech is deferred,** with all that follow it. A pin bends no other rule, so that happens if the point is on a face or outside the frame, or would spoil the reading order. Of two pins that clash, the earlier speech's is kept.
- **The package still chooses the shape, the lines and the tail or neck,** and arranges the unpinned balloons, earlier and later, around the pinned ones.
- **Any number of speeches may have a pin,** and the pins may come in any order.
- **With breaking, a pin is for the speech's first balloon.** It doesn't change which division is preferred.
- **Pins belong to one call,** and nothing in `deferred` carries one. A pin on a deferred speech takes no room: the speeches before it are laid out as if the dialogue ended there.
- **Pinning balloons where they already are never places less,** though the others may move.
- **A bad pin fails with a `PinError`,** which is `:no_such_speech` or `:pinned_twice`, and holds the position that the pin gave.

## Who a tail ends beside
Readers give a line to whoever its tail ends by. So **a tail's tip is at most one and a half times as far from its own speaker's mouth as it is from any other mouth in the frame.** Distances are straight lines, whatever lies between. Every mouth in the frame or on its edge counts, even if its owner says nothing. The rule doesn't apply to a voice from off the panel, whose tail may end beside someone in it. If no place is found that keeps it, the speech is deferred, with all that follow it.

A tail may still end somewhat nearer to another mouth than to its own. And since a tail never enters a region, a speaker who's deep inside one that they share may get no balloon. **Protecting each face by itself serves you best,** rather than whole figures or a group.

## Limits
- **An off-panel voice's tail may end beside someone in the panel.**
- **A tail needs a line's height of room,** and at least four units. That's measured on the line from the balloon's center to the mouth, from the oval's edge to the mouth, or to the first region or edge of the frame in the way. So a pin that's closer than that to a face, or to the edge that a voice comes from, is deferred unless another balloon of its chain has the tail.
- **A short speech and a long one, pinned at one height, may not both be placed.** The later one's top can't be higher than the earlier one's, and an oval is only stretched to about three times the height of its text.
- **A mirrored panel may hold a different amount.**
- **A very large panel that overflows can take minutes.**
- **A speaker whose tail could only come from a balloon of one very short word can take seconds to be deferred.** See Speed.
- **If the preferred division starts with a lone word that has a very tight spot,** another division may be used that also holds the whole dialogue.
- **A very tight spot for a first word can be missed.** A panel doesn't stay empty if a pin could place its first word by itself, with its marks. That goes for any speech with breaking, and for a one-word speech without. In a frame of up to half a million square units, every whole point is considered, and only a spot with under a unit to spare may be missed. In a larger one, a spot may be missed if the balloon can't move by a 350th of the frame's longer side, both across and down.

## What's proved
The proofs say that what's placed is right, that nothing is lost, and how some calls compare. They don't say that anything is placed, or how fast. Deferring every speech would satisfy them.

These rules are checked on every call, and it's proved that no layout gets past the checks if it breaks one.
- Each balloon is below every earlier one, or level with it and farther along. NOTES.md defines those words.
- No balloon, tail or neck leaves the frame, or touches a protected region or a mouth, even between whole units.
- No two balloons touch. A tail touches no balloon but its own, and a neck only the two that it joins. No tail or neck touches another.
- Each balloon's oval is at least the `gap` from the others, and from the frame, the regions and the mouths.
- Consecutive balloons are joined into a chain exactly when they have the same speaker.
- Every chain or lone balloon has exactly one tail, which points toward its speaker. The tip is within a unit of the line from its balloon's center to their mouth. How far along that line it reaches is only tested.
- The line from a tail's tip to its mouth may pass a neck, the edge of another tail, or scenery. But it never meets:
  - another balloon
  - another speaker's face, which is a region, at least partly in the frame, that has someone else's mouth and not this one
  - the line from another tailed balloon's center to a different mouth
  - another mouth in the frame, on the way to its own. How wide a berth it gives one is only tested.
- If a tail's speaker is in the frame, its tip is at most one and a half times as far from their mouth as from any other in the frame.

These are proved with no such check.
- There's one balloon, with the right speaker, for each of the first speeches, and the deferred ones are exactly the rest.
- A balloon's lines have each word of its speech once, in order. Each line's box is inside the oval, right under the line before, one line high, and as wide as its words and spaces by the widths that you gave.
- `lay_out` fails exactly when a speech has no words, or its speaker has no mouth.
- It never panics, and always ends, though the proof sets no limit on its time or memory.

`lay_out_broken` has the same checks and proofs, except that a balloon holds a piece, and not always a whole speech. These are proved of it too, with no check.
- Marks aside, the balloons' words followed by the deferred words are exactly your dialogue, each with its own speaker. Deferred words keep their widths and sentence ends, and later speeches are unchanged.
- No balloon is over the limit, and a panel never ends inside any sentence but its first.
- A mark follows the panel's last word, and the rest of that speech is flagged as continued, exactly when the panel ends inside a sentence. A mark also comes before a continued speech's first word. There are no other marks, and each counts in its line's width.
- If the panel's first sentence is placed whole when nothing follows it, it's placed whole whatever follows. With pins, that's for the same pin on the first speech, and any on the others.

The pinned forms have all the checks and proofs of the plain ones, except that they can also fail for a pin. These are proved of them too, with no check.
- If a pinned speech gets any balloons, the first is centered exactly on its pin.
- Given good speeches, they fail exactly when a pin has no speech, or two are for the same one.
- If the layout without pins has each pinned speech's first balloon on its point, the layout with those pins gets at least as far into the dialogue.

## What's only tested
- **Speeches that fit are placed.** The search tries many shapes and positions but not all, so in a crowded panel it can defer a speech that a person could squeeze in. The tests have it place:
  - all of a dialogue, in random scenes that are built around a known layout with no row to spare
  - a speech of up to 40 words, in an empty panel that's only as wide as it needs, and a sixth taller
  - as many speeches as trying every combination on a coarse lattice does, in 300 small panels
  - as many as it does today, in 100 random scenes
  - the first word, in random cramped panels, if any pin on a lattice could place it. The scan for it finds a spot with as little to spare as Limits says.
- **Where speeches break, and how much is placed.** The preferred division is compared with every other, for short speeches. In random small panels, the tests check that:
  - each break is an allowed one
  - the layout is the preferred division's if all of that fits, and never has fewer sentences than that can end with
  - a panel is only empty if `lay_out` can't place the first word with its marks
  - that preferred layout is still used when the panel is cropped until it only just fits, with lettering from 1 to 60,000 units high

  Not every division is tried. In about one overflowing panel in 40, `lay_out` could place the same pieces and one more sentence.
- **A pinned speech that's placed when the dialogue ends with it stays placed when its speaker has the next line.** The package tries the dialogue as if it ended there. To save time, it only does so for the first two such pins that it loses, and not if a whole speech before them has no room.
- **Without breaking, a first speech that's placed by itself is placed whatever follows.**
- With breaking, a chain is only deferred without a search, for want of a tail, if a search wouldn't have placed it. That takes ruling out every part of the panel, and no part is ruled out where a random balloon only just has room and a good tail, in coarse or fine units.
- The order of the pins doesn't matter, a deferred pin takes no room, and the preferred division is used if it fits on its pins.
- An error gives the right reason and position, for a speech or a pin.
- Without pins, 80 sample layouts are as they were before there were pins. A layout may change, but only to one that places more words.
- A tail stops half a line short of its mouth, or of the region or edge in its way.
- A tail's line keeps clear of a mouth that's near it but not exactly on it, by the angle that NOTES.md gives.
- Lines are centered and padded, tails and necks have some width, balloons sit near their speakers, and `Line.text` joins a line's words.

test/helpers/inspector.tests also judges random layouts on the proved rules about balloons, with geometry of its own.

## Speed
These times hold in pixels and in any finer unit. The one that differs in a coarser unit says so.

Four speeches take about 20 ms. A panel that overflows takes about 0.4 s if it holds 10 balloons, and 3.5 s if it holds 21, however much is deferred. The time can grow with the square of the number placed, and grows with the panel too. A chain of 100 balloons takes about 8 s, and 20 speeches in a panel that's 50,000 lines high and wide take about 17 s. bench/main.stet times these.

A cramped panel with a few speakers and regions, and no room for its first word, usually takes about 0.01 s, and half a second at most, with or without breaking. test/fine_unit.sh checks that in five units. One with hundreds of regions can take a second, and now and then several.

With breaking, a dialogue that fits takes as long as its pieces do. An ordinary panel that overflows takes 0.1 to 1.2 s, and a million deferred words add about 0.2 s. A panel that holds 24 balloons of 25 words takes about 8 s. A speech that can get no tail is deferred in under a second, even in a crowd of 100, or in about 3 s if it has a million words. If a tail could only come from a balloon of one very short word, such as "I" in a gap between faces, the whole panel is searched for a way to get there, which took up to 10 s in that crowd. With lettering under about 10 units high, rounding leaves many more speakers in such doubt, and 17 words took about 6 s. These were timed on a machine that takes about one and a half times as long as the figures above.

With pins, an ordinary panel takes about 0.1 s, and usually about a second at most if it overflows. If anything is deferred, the panel is laid out without its pins too, in case that's on them and holds more. A larger panel that overflows, or a long chain with several pins that can't be kept, can take a few times as long as it does without pins. These were timed on the slower machine too. test/slow_panels.sh limits the time of the hardest pins and crowds.
