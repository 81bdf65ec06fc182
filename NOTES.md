# Notes

## Rules that must always hold
1. My readers meet the balloons in the order I wrote them: each is below every earlier one, or level with it and farther along.
2. Nothing is drawn over a region that I protected, or outside my panel.
3. No balloon covers another, and no tail crosses another balloon.
4. Readers can tell who is speaking. A balloon has a tail that points at its speaker's mouth, or is joined to one of that speaker's that does. If the speaker is in the panel, that tail never ends more than one and a half times as far from their mouth as from another mouth in the panel.
5. Nothing is lost or skipped. Marks aside, my balloons' words followed by the deferred words are exactly my dialogue, each once, in order, with its own speaker. Every word that's placed is inside its balloon, and so are its marks.
6. With breaking, no balloon is over my limit, and a panel never ends inside any sentence but its first.
7. If my panel's first sentence is placed whole when nothing follows it, it's placed whole whatever follows.
8. With breaking and no pins, if all of the preferred division fits, that's my layout, at any size of lettering. There's one exception. The preferred division may start with a lone word that `lay_out` only places by scanning the whole panel, while another division holds the whole dialogue without that scan. Then the other division is used, since every word is placed either way.
9. If a speech that I pinned gets any balloons, the first is centered exactly on my point.
10. A layout without pins only ever changes to place more words.
11. Pinning balloons just where the package put them without pins never places fewer words.

## Other rules that a user would notice
- A balloon is below another if its top is no higher than the other's bottom. It's level if its top is between the other's top and bottom. It's farther along if it starts past the other's middle, and its own middle is past the other's end.
- The reading direction orders balloons, and not words. Lines are horizontal, with their words in the order given.
- A word is never split. If the words are nearly as wide as the panel, their balloon grows as tall as it takes to hold them.
- A panel's first balloon, or a pinned one, may be flatter or taller than looks best, if that saves its speech from being deferred. A pinned balloon's height can be what lets it be read before a neighbor. A first speech of one word may get any oval and place that a pin could give it.
- Balloons sit just above their speakers where they can, and with no scenery between them. They're packed toward the corner where reading starts, or raised straight up, only if that places more speeches.
- Another mouth is on the way to a speaker's if going from the tail's tip to the speaker by way of it would turn by less than about 26 degrees.
- Only the tail that a chain ends up with is judged, so a chain may start where a lone balloon's tail would end beside the wrong speaker. One that has a pin, or comes before one, may even start where no tail could reach its speaker.
- A speech that can't be joined to its speaker's previous balloon is deferred. A chain may be cut between panels.
- Words matter more than a wait. A few seconds is acceptable for a panel of 20 or more balloons, and the search isn't to be narrowed to save that time. If it's in doubt whether a chain can have a tail, it's searched for.
- The same input always gives the same layout.

With breaking:
- What's left of a sentence from an earlier panel counts as a sentence, at the length that it has now.
- The most even division is the one with the least sum of squared word counts.
- If the preferred division stops inside a later sentence, it's cut back to its last whole one. So a sentence that only fits along with the start of the next may be deferred.
- The last resort is only for a first sentence that can't otherwise be placed whole, and never just to make room for a later pin. If its breaks get all of that sentence in, later sentences may follow.
- A word is deferred if its marks would make it over a million wide, which no word may be.

With pins:
- With breaking, a pinned first sentence, or first word, only has a place if that's on its pin.
- With breaking, only so many other divisions are tried for a chain that has no tail yet, so that a pin takes about a second at most.
- If the layout without pins is on them all, and places more, it's the one that's used. That's worth the time of a second layout.
- A bad speech is reported before a bad pin. Of several bad pins, the first in the list is.
