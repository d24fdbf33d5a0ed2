# Notes

## Open questions about the spec
- **File formats.** The spec gives none. The sheet is CSV and the dump is a small line format, so a real truck's exports need converting.
- **Can equipment mix sounds?** The spec names only routers and shufflers, and gives each channel one path. So a channel carries one sound, and a mixing desk's outputs are listed as a source.
- **Out of step with what?** Taken to mean the delay that the sheet promises for that channel, which is normally the picture's. Channels aren't compared with each other, so give the two sides of a pair no tolerance if they have to match exactly.
- **Which setting is responsible,** when any of several could put a channel right? Nothing records what the settings were meant to be, so the one whose change does the most good is blamed.

## Rules that must always hold
1. Every channel on my sheet is in the report, with the path that its sound really takes, or the place where that path ends or loops.
2. A channel's delay is the exact sum of the delays on its path, in whole milliseconds.
3. A channel is called correct only if it has the promised sound and side at the promised time, or is silent where silence was promised.
4. A suggested change never spoils a channel that was already correct, whichever of the other suggestions I make or skip.
5. If I make the changes that a channel is listed under, it ends up as the report says.
6. A sheet or dump that contradicts itself is refused, and never guessed at.
