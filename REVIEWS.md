# Reviews
Bugs 1 to 5 have since been fixed. The owner has settled the questions, and README.md gives the limits that remain.

## 2027-01-08, at 42443d9
I found two bugs, both with pins. No layout broke a rule that must always hold, and nothing panicked.

### What I tried
I called all four functions through the Python package, and repeated both bugs from Stet.
- The ticket's eight cases, and the same panel in units 10 and 1,000 times as fine.
- Pins on a face, in a corner and a million away, 100,000 pins, and odd text.
- 10,000 random scenes, with and without breaking. I checked them with my own geometry and preferred division, with the pins reversed, and with the deferred pins removed.
- 7,000 more, in which I looked for a layout that the package had missed. I added a pin, cut the dialogue short, or pinned a finished layout's balloons where they were.
- Speeches of up to 1,700 words, with limits from 8 to a billion, timed with and without a pin.

The cases below use the ticket's panel. The frame runs from (0, 0) to (520, 400), and the mouths are (150, 260) and (400, 260). Keep clear the ovals at (150, 240) and (400, 240), with radii of 40 across and 50 down. Reading is left to right. A word is 9 wide for each character, the line height is 18, a space is 9, the padding is 4, the gap is 6, and the mark is "...". **The retort** is "That is the worst plan I have ever heard, and I have heard all of yours." **The plan** is "Listen to me. We have ten minutes. The guards change at midnight. I am not going back."

### Bug 1: a pinned speech that fits is deferred when its speaker says one more line
- **Input:** Call `lay_out_pinned`. Speaker 1 says "Where were you last night?", 0 says "Out.", pinned at (400, 150), and 0 says "Fine."
- **Right answer:** All three are placed, as at (467, 57), (400, 150) and (320, 200). The package returns just that if the question is pinned at (467, 57) too. The ticket says that unpinned balloons are arranged to suit the pinned ones. At the least "Out." is placed, since without "Fine." the package puts it on its pin unaided.
- **What it did:** It placed only the question, and deferred "Out." and "Fine." from a nearly empty panel. It's the same with breaking, at a limit of 25. If speaker 1 says "Fine." instead, all three are placed.
- **Another input:** Speaker 1 says "No." and then the question, 0 asks the question, pinned at (380, 110), and 0 says "Fine." Two are placed, but three are without "Fine." Of 313 points where that pin is kept without "Fine.", 23 lose it this way. It's rare in random scenes, where I saw it three times.

### Bug 2: one pin makes an ordinary panel take over 7 seconds
- **Input:** Call `lay_out_broken_pinned`, with a limit of 12. Speaker 1 says "Huh?" Then 0 says the retort three times over, as one speech, pinned at (380, 90).
- **Right answer:** A layout in about a second at most, as the ticket asks and README.md says. This is the ticket's own panel, its speakers are far apart, and it gets five balloons. So it isn't one of README.md's larger or crowded panels.
- **What it did:** It took 7.2 to 7.8 s in four runs. Without the pin it takes 0.02 s. Pins at (380, 130), (380, 50) and (140, 50) each took over 3 s.
- **Another input:** The frame runs to (640, 460), and reading is right to left. The mouths are (162, 420) and (480, 251), with such ovals at (162, 400) and (480, 231). The limit is 8. Speaker 0 says "Huh?", and 1 says the retort once, pinned at (50, 130). That took 6 to 7 s to place one word, against 0.03 s to place all 17 without the pin.

### For the owner to decide
README.md or NOTES.md allows each of these, but a user could be hurt by it.
1. **Pinning a balloon where it already is can push a speech out.** With a limit of 8, speaker 1 says the retort, 0 says "We have ten minutes." and then the plan, 1 says "Then who left the light on?", and 0 says "Fine." All of it is placed, with speech 1 at (213, 98). Pin it there, and "Fine." is deferred. Should a pin that the plain layout already meets leave that layout alone?
2. **Two pins at one height can lose the second speech.** Speaker 0 says "No.", pinned at (150, 100), and 1 says the retort, pinned at (400, 100). The retort is deferred, since its top would be higher than that of any oval that's tried for "No." With "Listen to me." in place of "No.", both are placed. Should an artist be able to line up a short speech and a long one?
3. **A pin outside the frame empties the panel with no error.** Pin the first of two speeches at (600, 60), and both are deferred. The caller can't tell that from a panel that's too small. Should it be refused?
4. **A pin near an edge breaks a short sentence.** With a limit of 25, speaker 0's "Where were you last night?", pinned at (60, 30), becomes the balloons "Where" and "were you last night?" Should a pin bring on the last resort, in a panel that has room for the sentence?
5. **A speech with no honest tail is slow to be deferred, even with no pin.** The frame runs to (800, 600), the mouths are (400, 400), (400, 580), (200, 400) and (600, 400), and all below y = 370 is kept clear. Speaker 1 says the plan 12 times over, and 0 says "Fine." Placing nothing takes 5 s at a limit of 25, and 15 s at a limit of a billion. Is that acceptable?

## 2027-01-08, a second review, at d8cafa7
I found three more bugs, two of them without pins. They're numbered on from the first review's. No word was lost, and nothing panicked.

### What I tried
The first review looked mostly at pins, so I looked at empty panels, the last resort, carrying over, and large or crowded panels. I used the Python package, and repeated each bug from Stet.
- 8,000 random scenes, each also mirrored, moved nearly a million away, and with its speakers renumbered and its regions doubled. Only mirroring changed how much was placed.
- 8,000 short dialogues in panels of up to 3840 by 2160, with close-ups and voices from off the panel.
- 40,000 scenes with breaking, most in large lettering and half with a pin. Every break was allowed, no first sentence was cut that `lay_out` could place, and no deferred pin took room.
- 1,000 dialogues passed from panel to panel, checking words, speakers and marks. Where one stalled, I looked for a place for its next word.
- 3,000 speeches in panels built around a known oval, some with no spaces or with very long words. Each was placed once the panel had a tenth more room.
- The tails, necks, centering and padding of 6,000 layouts, half with odd lettering, such as widths or gaps of 0.
- Faces given as hundreds of thin rectangles, crowds, long strips, calls from eight threads at once, and the text of the demo's page.

Unless stated, the lettering is as in the first review, reading is left to right, and the limit is 25. A word ends a sentence if it ends in ".", "?" or "!". A rectangle is (left, top, right, bottom), and **a face** is an oval to keep clear, with radii of 40 across and 50 down.

### Bug 3: a word that fits is never placed by itself, so the dialogue stalls
- **Input:** Call `lay_out` or `lay_out_broken`. The frame is (0, 0, 240, 200), the mouth is (200, 100), and the rectangle (160, 0, 240, 200) is kept clear. The only speech is "Unbelievable!"
- **Right answer:** One balloon, such as the oval at (74, 100) with radii of 68 and 30, whose tail ends at (151, 100). The package returns just that if the speech is pinned there. NOTES.md says that a panel stays empty only if its first word has no place, and that a first speech may get a taller oval to save it from being deferred. README.md warns of misses in a crowded panel, but this one has no balloon in it.
- **What it did:** It placed nothing. Yet with no pin it places the longer "Oh no. Unbelievable! Not again.", in one balloon.
- **Another input, where the package makes the stall itself:** The frame is (0, 0, 460, 220), and the mouths are (130, 60) and (290, 130). Keep clear the faces at (130, 40) and (290, 110), and the rectangle (240, 160, 340, 220). A character and a space are 15 wide, the line height is 30, and the mark is 45 wide. With breaking, speaker 1 says "The guards change at midnight." The first call places "The guards change at..." at (115, 151). Pass the rest to the same panel, and it places nothing, though "...midnight." fits if it's pinned at (115, 151).
- **How often:** Of 108 stalls in the 1,000 dialogues, 7 were on a word that a pin could place.

### Bug 4: the last resort places less, or nothing, when the speaker has more to say
- **Input:** Call `lay_out_broken_pinned` with the ticket's panel. Speaker 0 says "Where were you last night?", pinned at (160, 320), and then "Fine." as a second speech.
- **Right answer:** All six words are placed, as in "Where were" at (160, 320), "you last night?" at (278, 328) and "Fine." at (371, 317). The package returns just that at a limit of 5. At the least the question is placed, as it is without "Fine.", or if speaker 1 says that. The ticket for breaking says of the last resort, "Place as much as you can."
- **What it did:** It placed nothing at all. This resembles bug 1, but here the first speech is the one that's lost, and its sentence has to be broken. So try both after a fix.
- **Another input, with no pin:** Call `lay_out_broken`. The frame is (0, 0, 640, 260), and the mouths are (70, 230) and (290, 130). Keep clear the faces at (70, 210) and (290, 110), and the rectangle (240, 160, 340, 260). A character and a space are 22 wide, the line height is 44, and the mark is 66 wide. Speaker 0 says "Where were you last night? Fine." Only "Where..." is placed. If "Fine." is left out, or is a speech of its own, the whole question is placed, in three balloons.
- **How often:** In 42 of the 40,000 scenes, a first sentence was cut or deferred that's placed in full if nothing follows it. Ten of those had no pin.

### Bug 5: with breaking, a speaker in a crowd takes up to two minutes to get no balloon
- **Input:** Call `lay_out_broken`. The frame is (0, 0, 1280, 720). There are 100 mouths in five rows: mouth i is at (30 + 60 × (i mod 20), 520 + 45 × (i div 20)). Each has its own oval to keep clear, centered 8 above it, with radii of 16 across and 20 down. Speaker 50, in the middle, says the plan.
- **Right answer:** The speech is deferred in a few seconds at most, which is what README.md allows even for a long one. `lay_out` defers it in 1 s. Each face is protected by itself, as README.md advises.
- **What it did:** It took 17 to 23 s for those 17 words, 57 to 62 s for the plan four times over, and 107 to 112 s for 12 times over. Speaker 10, in the top row, has all 12 placed in 1.3 s. With just 30 faces, in five rows of six, speaker 15's plan takes 6.6 s.
- The first review's question 5 is a milder case. I count this as a bug because a short speech is slow too, and a long one takes minutes.

### For the owner to decide
6. **An off-panel voice's tail can end right by someone else's mouth.** The frame is (0, 0, 520, 400), and the mouths are (70, 80) and (-50, 210). Keep clear the face at (70, 60) and its body, (20, 110, 120, 400). Speaker 1's "No." gets a tail that ends at (90, 105), at speaker 0's chin and 32 from their mouth, so readers will give it to speaker 0. README.md exempts such a voice from the rule on who a tail ends beside. Should its tail have to reach the frame, or keep away from other mouths?
7. **A pin that's clear of everything is deferred if its tail would be short.** In the ticket's panel, speaker 0's "Out." is deferred if it's pinned at (150, 160), though its usual oval would be 12 from the face, and the gap is 6. So is an "Out." from a mouth at (600, 100), pinned at (480, 100), 10 from the edge. A tail needs a whole line height of room, which neither README.md nor NOTES.md says. Should a pinned balloon get a shorter tail, or should the rule be written down?
8. **A mirrored panel can hold a different amount.** It did in 71 of 8,000 scenes, so a page that's flipped for right-to-left readers may need more panels. The frame is (0, 0, 340, 280), and the mouths are (40, 220) and (290, 210). Keep clear the faces at (40, 200) and (290, 190), and the rectangle (-10, 250, 90, 280). With a limit of 4, speaker 0 says "Unbelievable! The guards change at midnight.", then the retort, and then "Out." That places 22 words, and its mirror image, read right to left, places 6. Should they match?
9. **A large panel that overflows takes minutes.** The frame is (0, 0, 3840, 2160), and the mouths are (960, 1620) and (2880, 1620). Each has an oval to keep clear, centered 50 above it, with radii of 100 and 125. Speaker 0 asks the question and 1 says "Out.", 100 times over. `lay_out` takes about 100 s to place 78 balloons. README.md says that the time can grow with the square of the number placed, but NOTES.md accepts only "a few seconds" for 20 or more. Is this acceptable?
