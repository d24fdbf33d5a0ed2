# Notes

## Rules that must always hold
A picture row is a channel in all of these.

1. Every channel on my sheet is in the report once, with the path that its sound or picture really takes, or the place where that path ends or loops. Ditto marks never hide one: it's reported, or the sheet is refused. With `--server`, that's every channel of that server, with the same path and verdict as in the full report.
2. A channel's delay is the exact sum of the delays on its path, in whole milliseconds.
3. A channel is called correct only if the dump names its server input, and it has the promised sound and side at the promised time, is silent where silence was promised, or has the promised picture. A sound that's timed by the picture is on time only if the promised picture reaches its input, and their exact delays differ by no more than its tolerance.
4. A suggested change never spoils a channel that was already correct, on any server, whichever of the other suggestions I make or skip. So none takes away a correct picture, or puts a correct sound out of step with its picture.
5. If I make the changes that a channel is listed under, it ends up as the report says, and no worse than it was. Once I've made all the changes in a server's report, no row on any server is worse.
6. A sheet or dump that contradicts itself is refused, and never guessed at.
7. With `--server`, exit code 0 means that the server has rows, and that every one of them is correct.
8. A server's report has no change that it can do without: one whose omission leaves none of its rows further from its promise, by verdict, and no row on any server worse than in the dump.
9. If making all of a report's changes gives any row the verdict UNWANTED COMMENTARY that it doesn't have now, that report says so.

## Other rules that a user would notice
### Verdicts
- A row whose server, input or sound isn't in the dump is reported like any other, and doesn't stop the run. A missing server is always a fault. A row that promises a sound on an input with no cable gets SILENCE, and one that promises a picture gets NO PICTURE, whether the input is spare or never named. One that promises silence on an input that's never named gets NO SUCH INPUT.
- Equipment doesn't mix sounds. A channel carries one, and a mixing desk's outputs are listed as a source.
- Sounds aren't compared with each other, so give the two sides of a pair no tolerance if they have to match exactly.
- A loop is always a fault, even where silence was promised.
- A channel gets one fault. Its timing is only judged once its sound and side are right, and NOT TIMED ranks with out of step. Mono in place of one side is a wrong sound, and commentary in the wrong language is unwanted commentary.

### Which advice is best
- Advice is judged for the truck as a whole. Putting more channels right comes first, and then fewer changes in all. Between equals, the settings nearest to the server are blamed, counting the settings between each change and the nearest of the wrong channels that pass it.
- Between plans that are equal in all of that, a picture takes the way with the fewest routes, and then the order of the rows and of the dump's lines decides.
- Of several settings that could put a channel right, the one whose change does the most good is blamed. For a sound that's timed by the picture, that can be a route on the picture's path, even if the picture is correct.
- When wrong channels really need one setting set differently, a picture gets it before any sound, then the worse fault, and then the earlier row, even against more channels. Promised silence comes last.
- Advice for two wrong routes is at least as good as undoing them, whenever that's safe, on any layout.
- A picture isn't fixed if that would take the right sound from a row that has it, and no other change in the report would give that back. It's left under NO SAFE FIX FOUND, which names the sounds in its way.
- A change that brings the right sound is suggested even if nothing can bring it into step, and the report says what's left.
- A suggested delay aims at the promised one, or at the picture as it will be after the changes, and settles for the edge of the tolerance if that suits the other channels better, but not just to be nearer to the server.

### Where a row is listed
- A wrong sound that's timed by the picture is listed under the changes on its picture's planned path, as well as those on its own. If it's left NOT TIMED, it goes under its picture's heading, and only the picture's row says what a fix could spoil.
- Under NO SAFE FIX FOUND, a row whose path in PATHS ends at an input with no cable goes under that input's heading, unless the changes bring it nearer to its promise. That replaces only the "is shared" and "No free routes" headings. So a sound that no source has is still put down to that, and so is another input with no cable, if the changes lead the row there and no other row is in its way. If a setting could take the row round the gap but other channels need it, the row names that setting and those channels.

### With `--server`
- The option may come before, between or after the files. It's refused, with exit code 2, if it's given twice or no row has that name. A mistake in either file is reported before a name that no row has.
- A server's changes are numbered from 1, and the closing line names the server. They're those that its rows are listed under in the full report, less any that it can do without, and each is on the path of one of its wrong rows. If it can do without either of two changes but not both, the search's order decides which stays. What it can do without is left out before any harm to another server is judged.
- "Could spoil" names the rows in the way, whichever server they're on.
- COMMENTARY ON OTHER SERVERS is the last section, and is in the sheet's order. It doesn't alter the count or the exit code.

### What's refused
- A sheet with no rows, or with a channel twice, is refused. So is a dump that sets something twice, uses one port as both an input and an output, or calls an input spare twice or gives a spare one a cable. The later of the two lines is named. Only one mistake is reported.
- A cell that may hide a row is refused at the line where its own row begins.
- A second `picture` or `pass` for one output is refused, as is a second picture row for one input, either line on the wrong kind of device, and a picture named `silence`. If a row is timed by the picture and its input has no picture row, the first such row is refused, once the rest of the sheet has been read.
- A delay is from 0 to 2^63 - 1 ms.
