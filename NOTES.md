# Notes

## Open questions
- Should rule 13 or rule 10 give way where they clash? The preferred division may start with a lone word that `lay_out` only places by looking all over the panel, while another division holds the whole dialogue without that. Switching to the preferred one would change a layout without placing more words, so rule 10 is kept, and the other division stays. It was seen in 1 of 40,000 random panels in a coarse unit, and in none in pixels.

## Rules that must always hold
1. My readers meet the balloons in the order I wrote them: each is below every earlier one, or level with it and farther along.
2. Nothing is drawn over a region that I protected, or outside my panel.
3. No balloon covers another, and no tail crosses another balloon.
4. Readers can tell who is speaking: a balloon has a tail that points at its speaker's mouth, or is joined to one of that speaker's that does.
5. Nothing is lost or skipped: marks aside, my balloons' words followed by the deferred words are exactly my dialogue, each once, in order, with its own speaker.
6. Every word of a placed speech or piece appears once, in order, inside its balloon, and so do its marks.
7. If my speaker is in the panel, their tail never ends more than one and a half times as far from their mouth as from another mouth in the panel.
8. With breaking, no balloon is over my limit, and a panel never ends inside any sentence but its first.
9. If a speech that I pinned gets any balloons, the first is centered exactly on my point.
10. Without pins, programs from before there were any work unchanged, and about as fast. Their layouts only ever change to ones that place more words.
11. If my panel's first sentence is placed whole when nothing follows it, it's placed whole whatever follows.
12. Pinning balloons just where the package put them without pins never places fewer words.
13. With breaking and no pins, if all of the preferred division fits, that's my layout, at any size of lettering. The open question has the one exception.

## Other rules that a user would notice
- A balloon is below another if its top is no higher than the other's bottom. It's level if its top is between the other's top and bottom. It's farther along if it starts past the other's middle, and its own middle is past the other's end. Each balloon follows every earlier one, and not just the previous one.
- Joined balloons stay apart, with a narrow neck between them.
- A tail never enters a protected region. It aims at the mouth, and stops short of the first region in its way.
- The line from a tail's tip to its mouth may pass a neck, or the edge of another tail. The tail itself touches neither.
- No other mouth in the frame may be on the way, which means that going from the tip to the speaker by way of it would turn by less than about 26 degrees. That holds as well as rule 7.
- Rule 7 is about the one tail that a chain ends up with. So a chain may start where a lone balloon's tail would break it.
- Every mouth is kept clear, even one that's in no region or whose owner says nothing.
- A speech is deferred if its only tail would point into a region that has another speaker's mouth and not its own, or across another balloon or the line to another speaker, or would have another mouth on its way. All of such a region counts if any of it is in the frame, and none of it otherwise.
- A tail stops at a region that has nobody's mouth if that's in its way, though a clear line to the speaker is preferred.
- A speech that can't be joined to its speaker's previous balloon is deferred. A chain may be cut between panels.
- A word is never split, and nor is a speech unless breaking is asked for. If the words are nearly as wide as the panel, their balloon grows as tall as it takes to hold them.
- A panel's first speech may get a flatter or taller oval than looks best, if that saves it from being deferred. If it's one word, it may get any oval and place that a pin could give it.
- Balloons sit just above their speakers where they can. They're packed toward the corner where reading starts, or raised straight up, only if that places more speeches.
- The reading direction orders balloons, and not words. Lines are horizontal and centered, with their words in the order given.
- A few seconds is acceptable for a panel of 20 or more balloons. The search isn't to be narrowed to save that time.
- Words matter more than a wait. If it's in doubt whether a chain can have a tail, it's searched for.
- A cramped panel with a few speakers and regions, and no room for its first word, answers in half a second at most, in any unit.
- The same input always gives the same layout.

With breaking:
- A speech may break after any sentence, or between any words of a sentence that's over the limit. What's left of a sentence from an earlier panel counts as a sentence, at the length that it has now.
- The preferred division has the fewest balloons, then the least sum of squared word counts, then the earliest breaks. Another is used only if it places more words. If it stops inside a later sentence, it's cut back to its last whole one.
- A sentence that only fits along with the start of the next doesn't count as placed by the preferred division, and may be deferred.
- If the panel's first sentence can't otherwise be placed whole, it may break between any words, and the panel may end inside it. If those breaks get all of it in, later sentences may follow.
- A panel stays empty only if its first word, with its marks, has no place by itself, even on a pin.
- A mark follows a panel's last word if that's inside a sentence, and then the rest is flagged as continued. A mark comes before the first word of any continued speech, even one that isn't the panel's first.
- A word is deferred if its marks would make it over a million wide, which no word may be.

With pins:
- A pin bends no other rule. If its speech has no place on it, that speech is deferred, with all that follow it. A point outside the frame is such a pin, and not an error.
- Of two pins that can't both be kept, the earlier speech's is.
- A pin on a speech that ends up deferred takes no room from the speeches before it. They're laid out as if the dialogue ended there.
- A pinned speech that's placed when the dialogue ends with it stays placed when its speaker has the next line. Only the first two such pins that are lost are tried again, and not if a whole speech before them has no room.
- A pinned balloon may get a flatter or taller oval than looks best, if that keeps it on its pin. Its height can be what lets it be read before a neighbor.
- A chain that has a pin, or comes before one, may start where no tail could reach its speaker, if a later balloon of it has the tail. With breaking, only so many other divisions are tried for such a chain, so that a pin takes about a second at most.
- With breaking, a pin is for its speech's first balloon, and doesn't change which division is preferred. A pinned first sentence, or first word, only has a place if that's on its pin.
- If the layout without pins is on them all, and places more, it's the one that's used. That's worth the time of a second layout.
- The last resort isn't used on a first sentence that fits, just to make room for a later pin.
- A bad speech is reported before a bad pin. Of several bad pins, the first in the list is.
