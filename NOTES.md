# Notes

## Open questions about the spec
None.

## Rules that must always hold
1. Every channel on my sheet is in the report, with the path that its sound really takes, or the place where that path ends or loops.
2. A channel's delay is the exact sum of the delays on its path, in whole milliseconds.
3. A channel is called correct only if it has the promised sound and side at the promised time, or is silent where silence was promised.
4. A suggested change never spoils a channel that was already correct, whichever of the other suggestions I make or skip.
5. If I make the changes that a channel is listed under, it ends up as the report says, and no worse than it was.
6. A sheet or dump that contradicts itself is refused, and never guessed at.
7. A channel is never called correct on a server input that the dump doesn't name.

## Other rules that a user would notice
- A row whose server, input or sound isn't in the dump is reported like any other, and doesn't stop the run. A missing server or input is always a fault. A row that promises a sound on an input with no cable gets SILENCE, whether the input is spare or never named.
- Equipment doesn't mix sounds. A channel carries one, and a mixing desk's outputs are listed as a source.
- A channel's delay is measured against its own row. Channels aren't compared with each other, so give the two sides of a pair no tolerance if they have to match exactly.
- A loop is always a fault, even where silence was promised.
- A channel gets one fault. Its timing is only judged once its sound and side are right. Mono in place of one side is a wrong sound, and commentary in the wrong language is unwanted commentary.
- "No worse" means that a channel that's only out of step keeps its sound, and one that's only swapped keeps its source. It's judged once all the changes that the channel is listed under are made. Part of the way there, a wrong channel may be worse.
- Silence, a loop, a wrong sound and unwanted commentary rank the same. So a fix for one channel may put commentary on another that was wrong anyway, and the report then says so.
- Of several settings that could put a channel right, the one whose change does the most good is blamed.
- Advice is judged for the truck as a whole. Putting more channels right comes first, and then fewer changes in all. Between equals, the settings nearest to the server are blamed, counting the settings between each change and its nearest server.
- Between plans that are equal in all of that, the order of the rows and of the dump's lines decides.
- When wrong channels really need one setting set differently, the worse fault gets it, and then the earlier row, even against more channels. Promised silence comes last.
- A change that brings the right sound is suggested even if nothing can bring it into step, and the report says what's left.
- A suggested delay aims at the promised one, and settles for the edge of the tolerance if that suits the other channels better, but not just to be nearer to the server.
- A sheet with no rows, or with a channel twice, is refused. So is a dump that sets something twice, uses one port as both an input and an output, or calls an input spare twice or gives a spare one a cable. The later of the two lines is named. Only one mistake is reported.
- A delay is from 0 to 2^63 - 1 ms.
