# Notes

## Open questions
- **What do "below" and "level" mean for ovals of different sizes?** Here a balloon is below another if its top is no higher than the other's bottom. It's level if its top is between the other's top and bottom. It's farther along if it starts past the other's middle, and its own middle is past the other's end.
- **Is it enough to follow the previous balloon?** No: by that rule alone, a third balloon could sit under a small second one and in front of a tall first one, and be read first. So each balloon has to follow every earlier one.
- **May joined balloons overlap, as they often do in print?** The spec says that balloons never cover each other, so they stay apart and a narrow neck joins them.
- **May a tail enter a protected region?** A mouth is usually inside one. Here a tail aims at the mouth, and stops short of the first region in its way.
- **May the line from a tail's tip to its mouth pass a neck, or the edge of another tail?** Here it may, since neither can be taken for a speaker. The tail itself touches neither. Forbidding it would move or defer a speech in about 1 random scene in 500.
- **How near may that line come to another speaker's mouth?** Here no mouth in the frame may be on the way, which means that going from the tip to the speaker by way of it would turn by less than about 26 degrees. So a tail can still pass, or end, right beside a mouth that's in no region. A wider berth would defer more speeches.
- **Is a few seconds too long for a panel of 20 or more balloons?** Here the search takes as long as it needs. A narrower one would be faster, and defer more.

## Rules that must always hold
1. My readers meet the balloons in the order I wrote them: each is below every earlier one, or level with it and farther along.
2. Nothing is drawn over a region that I protected, or outside my panel.
3. No balloon covers another, and no tail crosses another balloon.
4. Readers can tell who is speaking: a balloon has a tail that points at its speaker's mouth, or is joined to one of that speaker's that does.
5. No speech is lost or skipped: the deferred ones are an unbroken ending of my dialogue.
6. Every word of a placed speech appears once, in order, inside its balloon.

## Other rules that a user would notice
- Every mouth is kept clear, even one that's in no region or whose owner says nothing.
- A speech is deferred if its only tail would point into a region that has another speaker's mouth and not its own, or across another balloon or the line to another speaker, or would have another mouth on its way. All of such a region counts if any of it is in the frame, and none of it otherwise.
- A tail stops at a region that has nobody's mouth if that's in its way, though a clear line to the speaker is preferred.
- A speech that can't be joined to its speaker's previous balloon is deferred. A chain may be cut between panels.
- A word is never split, and nor is a speech. If the words are nearly as wide as the panel, their balloon grows as tall as it takes to hold them.
- A panel's first speech may get a flatter or taller oval than looks best, if that saves it from being deferred.
- Balloons sit just above their speakers where they can. They're packed toward the corner where reading starts, or raised straight up, only if that places more speeches.
- The reading direction orders balloons, and not words. Lines are horizontal and centered, with their words in the order given.
- The same input always gives the same layout.
