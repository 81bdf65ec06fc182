# Reviews

## 2027-01-08, at 42443d9
I found two bugs, both with pins. No layout broke a rule that must always hold, and nothing panicked.

### What I tried
I called all four functions through the Python package, and repeated both bugs from Stet.
- The ticket's eight cases, and the same panel in units 10 and 1,000 times as fine.
- Pins on a face, in a corner and a million away, 100,000 pins, and odd text.
- 10,000 random scenes, with and without breaking. I checked them with my own geometry and preferred division, with the pins reversed, and with the deferred pins removed.
- 7,000 more, in which I looked for a layout that the package had missed. I added a pin, cut the dialogue short, or pinned a finished layout's balloons where they were.
- Speeches of up to 1,700 words, with limits from 8 to a billion, timed with and without a pin.

The cases below use the ticket's panel. The frame runs from (0, 0) to (520, 400), and the mouths are (150, 260) and (400, 260). Keep clear the ovals at (150, 240) and (400, 240), with radii of 40 across and 50 down. Reading is left to right. A word is 9 wide for each character, the line height is 18, a space is 9, the padding is 4, the gap is 6, and the mark is "...". **The retort** is "That is the worst plan I have ever heard, and I have heard all of yours." **The plan** is "Listen to me. We have ten minutes. The guards change at midnight. I am not going back."

### Bug 1: a pinned speech that fits is deferred when its speaker says one more line
- **Input:** Call `lay_out_pinned`. Speaker 1 says "Where were you last night?", 0 says "Out.", pinned at (400, 150), and 0 says "Fine."
- **Right answer:** All three are placed, as at (467, 57), (400, 150) and (320, 200). The package returns just that if the question is pinned at (467, 57) too. The ticket says that unpinned balloons are arranged to suit the pinned ones. At the least "Out." is placed, since without "Fine." the package puts it on its pin unaided.
- **What it did:** It placed only the question, and deferred "Out." and "Fine." from a nearly empty panel. It's the same with breaking, at a limit of 25. If speaker 1 says "Fine." instead, all three are placed.
- **Another input:** Speaker 1 says "No." and then the question, 0 asks the question, pinned at (380, 110), and 0 says "Fine." Two are placed, but three are without "Fine." Of 313 points where that pin is kept without "Fine.", 23 lose it this way. It's rare in random scenes, where I saw it three times.

### Bug 2: one pin makes an ordinary panel take over 7 seconds
- **Input:** Call `lay_out_broken_pinned`, with a limit of 12. Speaker 1 says "Huh?" Then 0 says the retort three times over, as one speech, pinned at (380, 90).
- **Right answer:** A layout in about a second at most, as the ticket asks and README.md says. This is the ticket's own panel, its speakers are far apart, and it gets five balloons. So it isn't one of README.md's larger or crowded panels.
- **What it did:** It took 7.2 to 7.8 s in four runs. Without the pin it takes 0.02 s. Pins at (380, 130), (380, 50) and (140, 50) each took over 3 s.
- **Another input:** The frame runs to (640, 460), and reading is right to left. The mouths are (162, 420) and (480, 251), with such ovals at (162, 400) and (480, 231). The limit is 8. Speaker 0 says "Huh?", and 1 says the retort once, pinned at (50, 130). That took 6 to 7 s to place one word, against 0.03 s to place all 17 without the pin.

### For the owner to decide
README.md or NOTES.md allows each of these, but a user could be hurt by it.
1. **Pinning a balloon where it already is can push a speech out.** With a limit of 8, speaker 1 says the retort, 0 says "We have ten minutes." and then the plan, 1 says "Then who left the light on?", and 0 says "Fine." All of it is placed, with speech 1 at (213, 98). Pin it there, and "Fine." is deferred. Should a pin that the plain layout already meets leave that layout alone?
2. **Two pins at one height can lose the second speech.** Speaker 0 says "No.", pinned at (150, 100), and 1 says the retort, pinned at (400, 100). The retort is deferred, since its top would be higher than that of any oval that's tried for "No." With "Listen to me." in place of "No.", both are placed. Should an artist be able to line up a short speech and a long one?
3. **A pin outside the frame empties the panel with no error.** Pin the first of two speeches at (600, 60), and both are deferred. The caller can't tell that from a panel that's too small. Should it be refused?
4. **A pin near an edge breaks a short sentence.** With a limit of 25, speaker 0's "Where were you last night?", pinned at (60, 30), becomes the balloons "Where" and "were you last night?" Should a pin bring on the last resort, in a panel that has room for the sentence?
5. **A speech with no honest tail is slow to be deferred, even with no pin.** The frame runs to (800, 600), the mouths are (400, 400), (400, 580), (200, 400) and (600, 400), and all below y = 370 is kept clear. Speaker 1 says the plan 12 times over, and 0 says "Fine." Placing nothing takes 5 s at a limit of 25, and 15 s at a limit of a billion. Is that acceptable?
