# audiotrace

Compares a broadcast truck's recording sheet with its equipment settings. It follows each recorded
audio channel and picture back through cables, routers and shufflers, adds up the delays, and reports
swapped sides, silence, unwanted commentary, other wrong sounds, wrong or missing pictures, loops and
sound that's out of step, grouped by the setting responsible. It only reads its two files, and changes
nothing.

    stet build
    tmp/main example/sheet.csv example/truck.txt

The [report](example/report.txt) gives every channel's path, then the suggested changes, and then the
channels that it found no safe fix for, with the reason. A suggestion looks like this:

    1. route RTR.vt2 (dump line 19)
        now:     route RTR.vt2 from cam1
        make it: route RTR.vt2 from cam2
        VT2.a:1  WRONG SOUND: cam1 left at 3 ms; promised cam2 left at 3 ms
        VT2.a:2  WRONG SOUND: cam1 right at 3 ms; promised cam2 right at 3 ms

You can make any of the changes, in any order, without spoiling a channel that was correct. **Only
channels on the sheet are protected,** so to protect a feed to air or a monitor, declare it as a
server and give it rows. A channel that was wrong ends up as the report says, and no worse, once you've
made all the changes that it's listed under. Part of the way there, it may be worse.

If a channel's path ends at an input with no cable, and no suggestion helps it, it's listed under that
input. If a setting could take it round the gap but other channels need that setting, they're named too:

    SH.cam has no cable
        VT.a:1  SILENCE: no sound; promised cam1 at 0 ms
            changing route R.vt (dump line 14) instead could spoil VT.a:2

The exit code is 0 if every channel is correct, 1 if any is wrong, 2 for bad input, and 3 if the
report couldn't be written.

## One server at a time
    tmp/main --server VT2 example/sheet.csv example/truck.txt

This reports on just the rows whose `server` is exactly `VT2`, and suggests only the changes that they
need, numbered from 1. A change is left out if, without it, none of those rows would be further from its
promise, and no row on any server would be worse than it is now. The closing line names the server, and
the exit code is 0 if all its rows are correct and 1 if any is wrong. The option may come before, between
or after the files. It's refused, with exit code 2, if it's given twice or no row has that name.

The whole of both files is still checked, and the other servers' rows are still protected. The changes
come from the advice for the whole truck, so a run takes as long as a full one. A shared setting may
alter another server's wrong row too, but once you've made all the changes, no row is
[worse](#how-far-to-trust-it). If a fix would leave such a row worse until that server's own changes were
made, it's held back, and "could spoil" names the row. Lining up that server first may clear the way, and
the full report has both changes.

Going from silence or a wrong sound to commentary doesn't count as worse. So a last section lists, in the
sheet's order, each row of another server that will newly have unwanted commentary once **all** the
printed changes are made. It doesn't alter the count or the exit code.

    COMMENTARY ON OTHER SERVERS
    VT2.a:1  after the changes, UNWANTED COMMENTARY: english at 0 ms; promised crowd at 0 ms

## The sheet
It's UTF-8 CSV with a header, and a row for each channel ([example](example/sheet.csv)). Other columns
are ignored.

| Column | Holds |
|-|-|
| `server`, `input`, `channel` | where it's recorded. Channels count from 1, and `picture` is the input's picture |
| `sound` | a sound's name from the dump, or `silence`, for which the cells below may be blank. On a picture row it's the picture's name, and they're ignored |
| `side` | `left`, `right` or `mono`. Blank is mono |
| `delay_ms` | the total delay that it should have, or `picture` for that of its input's picture |
| `tolerance_ms` | how far off that may be, either way. Blank, or no such column, is 0 |

A lone `"`, such as a ditto mark, opens a quoted cell that runs on to the next `"`, over any rows in
between. So **a cell that holds both a line break and enough commas to make a row is refused:** six or
more, if the header has seven columns. The message names the line where its row begins. If such a cell
opens with a lone `"`, the commas inside the row's other cells count too. In a sheet that's separated by
`;`, `|` or tabs, those are counted instead. A line with too few cells to be a row can still pass as
part of a note.

A row is always wrong on an input that the dump never names, since it may be misspelled. If it promises
silence, its fault is `NO SUCH INPUT`. If the input really has no cable, say so with a `spare` line.

## The dump
It has a statement on each line, in any order ([example](example/truck.txt)). Lines end with LF or
CR LF. `#` starts a comment at the start of a line or after white space. Anywhere else outside a
comment, it's refused.

    source NAME [latency MS]
    router NAME [latency MS]
    shuffler NAME [latency MS]
    server NAME
    sound SOURCE.OUTPUT:CHANNEL (camera | commentary | crowd | other) NAME (left | right | mono)
    picture SOURCE.OUTPUT NAME [delay MS]
    pass SHUFFLER.OUTPUT from INPUT [delay MS]
    cable DEVICE.OUTPUT to DEVICE.INPUT [delay MS]
    spare SERVER.INPUT
    route ROUTER.OUTPUT (from INPUT | off)
    shuffle SHUFFLER.OUTPUT:CHANNEL (from INPUT:CHANNEL [delay MS] | off)

Cables and routes carry all of a port's channels together, with its picture, and a shuffle sets one
audio channel. An output may have several cables, and an input one. `spare` names a server's input
that has none, so silence is correct there. A route or shuffle that isn't listed is off. List a
shuffler's unused channels as `off` if suggestions may use them. Names are case-sensitive, and have no
spaces, `.`, `:` or `#`. Routes and shuffles, with their delays, are the only things that a suggestion
changes.

## Pictures
`picture` says what a source's output shows, and `pass` says which input's picture a shuffler's output
carries. There the picture takes the device's latency and the line's delay, which sound doesn't. Without
its line, such an output carries no picture. Pictures are named apart from sounds, and several outputs
may show the same one.

    tmp/main example/pictures.csv example/pictures.txt

That [dump](example/pictures.txt) has two cameras without microphones, and one is slower:

    picture WIDE.out wide delay 40
    picture GOAL.out goal delay 80
    pass SH.out from cam

The [sheet](example/pictures.csv) promises the goal camera, and the crowd within 2 ms of it:

    VT,a,picture,goal,,,
    VT,a,1,crowd,mono,picture,2

The [report](example/pictures-report.txt) finds the wrong camera, and aims the crowd's delay at the
picture as it will be once that's put right:

    1. route RTR.sh (dump line 13)
        now:     route RTR.sh from wide
        make it: route RTR.sh from goal
        VT.a:picture  WRONG PICTURE: wide at 40 ms; promised goal
        VT.a:1  NOT TIMED: crowd at 40 ms; promised crowd with the picture
            also needs change 2
    2. shuffle SH.out:1 (dump line 19)
        now:     shuffle SH.out:1 from pitch:1 delay 40
        make it: shuffle SH.out:1 from pitch:1 delay 80
        VT.a:1  NOT TIMED: crowd at 40 ms; promised crowd with the picture
            also needs change 1

A picture row is correct if its picture arrives, at any delay, and it counts as a channel. A sound can
only be timed by the picture on an input that has a picture row. While that row is wrong there's nothing
to measure against, so the right sound is `NOT TIMED`.

**A picture without a row isn't protected.** A suggestion may take it away to fetch a sound, even if the
dump describes it. And a sound whose row gives a number is only held to that number, so a suggestion may
move the picture under it. Write `picture` as its delay to keep the two together.

## How far to trust it
All of this is about the rows and lines as they were read, and the changes in one report. Reading the
files and the command line is only tested, so check that the closing line counts all your rows.

**Proved,** for every truck:
- Each cable, source, router and shuffler passes on the channel that its line says, and adds its own
  latency or delay, and a shuffle's too. A `picture` or `pass` line's delay is added to the picture
  alone, and no shuffle changes a picture's path.
- Tracing finishes. A channel has just one path, which is unbroken, and stops only where it ends or
  first comes back on itself. Its delay is the exact sum of its steps' delays.
- A path is judged correct exactly when it has the promised sound and side within the tolerance, has
  the promised picture, or ends in silence where that was promised. Every other path is given the right
  fault. Commentary under any other name than the promised one is always judged unwanted commentary.
- A sound that's timed by the picture is correct only if the picture on its input's picture row reaches
  that input, and their exact delays differ by no more than its tolerance.
- A row is never correct on an input that the dump doesn't name, in exactly that spelling.
- The report has an entry for every row, once and in order, and only a correct one is called `ok`.
  Apart from `--help`, a run that exits with 0 or 1 has printed the whole report, and 0 means that
  every row in it is correct.
- With `--server`, the report has just that server's rows, and at least one. Each has the same path and
  verdict as in the full report.
- Every suggestion has passed the checks below, and has a wrong channel listed under it. None repeats a
  setting or leaves it as it is.
- Once you make all the changes that a channel is listed under, it's correct, whichever others you
  make. Or else the report says, under each of those changes, what will still be wrong.
- If making all the changes gives any row unwanted commentary that it doesn't have now, the report has an
  entry for that, under a change or under COMMENTARY ON OTHER SERVERS. That this section has no other
  rows, and its order, are only tested.
- No line of a dump replaces what another has said. That such a line is refused, and not just skipped,
  is only tested.

The proofs stop at the wording. They say which entries the report has, and not how a name, a path, a
sound or a delay is spelled out in one, or what its "now" and "also needs" lines say. Nor do they say
that the search finishes, that it finds any fix, or that a suggestion does any good.

**Checked on every run.** If one of these failed, the program would stop without a report.
- A channel that was correct stays correct, whichever of the printed changes are made. So a correct
  picture stays, and a correct sound that's timed by it stays in step with it. The check is proved
  never to pass an unsafe plan.
- A wrong channel is no worse once all the changes that it's listed under are made.
- With `--server`, a correct channel on any server stays correct, and no row on any server is worse once
  all the printed changes are made.
- Each "make it" line, when it's read as a line of the dump, gives the very change that was checked.

"No worse" is proved to mean just this: a correct channel stays correct, one whose only fault is its
timing keeps its sound, and one that's only swapped keeps its source. So a late sound may get later, and
a channel that's wrongly silent, or has the wrong sound, may get any other, even commentary.

**Only tested:**
- Reading the files, including that every row is read, which inputs the dump names, where a comment
  starts and which sounds are commentary. A contradiction is put anywhere in a generated sheet or dump,
  and has to be refused at the right line. Ditto marks are put anywhere in a sheet's unread cells, and
  every row has to be read, or the sheet refused.
- The wording, the "no safe fix found" section and the closing count. On generated trucks, with and
  without pictures, the printed paths, verdicts, settings and counts are compared with a separate model,
  which also carries out every subset of the printed suggestions.
- Reading the command line, and which changes a server gets. On generated trucks with up to three
  servers, each one's report is compared with the model and with the full report, and each of its
  changes is left out in turn, to see that it's needed.
- That the checks above pass, and which setting is blamed. In those tests one wrong setting is
  always put right by one change. With two ordinary slips on a truck of **one router** and up to a dozen
  cameras, the advice is at least as good as undoing them, whenever that would be safe. On a truck of two
  cameras, that's tried for every wrong route with every slip in a shuffler. On one of four, it's tried
  for every two crossed servers with every two crossed cameras, whichever shufflers carry commentary. With
  pictures, it's tried for two slips on up to five cameras, and a picture that's made late by a needless
  synchronizer is put back.
- **With tie lines,** that the advice for two wrong routes is at least as good as undoing them, whenever
  that would be safe. It's tried with and without picture rows, for every two wrong routes on two cameras,
  and for random ones on three to six. In these layouts each camera has its own shuffler and tie lines:
  - camera, router, shuffler, the same router, tie line, second router, server
  - the same, with a spare tie line in each direction
  - camera, router, tie line, second router, shuffler, the second router again, server
  - three routers: one for the cameras, one for the shufflers and one for the servers
  - camera, router, shuffler, second router, server, with tie lines that bypass the shufflers

  It's also tried on small trucks of two routers and two shufflers that are cabled at random, and for one
  pair of routes on 96 cameras. Slips in shufflers aren't tried on those five layouts.
- The order of the rows and lines. One ordinary slip gets the same changes in any order. Two, or any
  one wrong setting, get advice that's as good: the same channels are fixed, by as many changes, as
  near to the server.
- Advice whose trials ran out of work. It's compared with a model on small trucks, which are given
  less work, and on one with 1,536 channels, for a sample of the subsets of its suggestions.
- Speed. With 1,536 channels that each have three faults, a run took 4 seconds. With 768 that can't be
  fixed, it took about 10. With 96 pictures as well, and every sound timed by one, it took up to 11,
  and a truck of that size with its routes and a third of its shuffles set at random took 36.

## Where the search can miss the best advice
[NOTES.md](NOTES.md) says which advice is best. The search repairs one channel at a time, and then tries
blaming each setting on a wrong channel's path instead, then exchanging two of a router's routes, and last
every way to set one or two routes, keeping whatever is better for the whole truck. That isn't every
combination. So it can leave a fixable channel under "no safe fix found", or suggest more changes than are
needed, or ones further from the server, and the advice can then depend on the order of the rows and
lines. It's still safe to follow. This can happen:
- **When several slips meet on the same channels,** and the better plan needs two channels at once to
  pass up the repair that looks best for each. A bypassed shuffler with a swapped pair and a wrong
  delay can get no fix like this, if another camera's pair is swapped too, or if another server's picture
  has been given that shuffler.
- **When a sound has several ways to one place.** Only one of those with the fewest changes is tried,
  though another might have the right delay or spoil nothing, unless one or two routes are all that it
  takes. A bypassed shuffler that's fed from its own output, and has a swapped pair, can hide its fix like
  this, and so can two wrong routes and a wrong shuffle on a truck with tie lines.
- **When a picture has a slower way to its server,** such as through a synchronizer, and there's a second
  slip. Several sounds can then be retimed where a route or two would have done. A picture that's
  already right is only moved at one route at a time.
- **When rows could share one delay only at the edges of their tolerances.** They can get a change each.
- **When about eighty or more channels are wrong,** or a wrong one's path has hundreds of hops. The
  trials stop after a fixed amount of work, a few seconds' worth, and the report doesn't say so. Trying
  routes in pairs has a limit of its own, which on 96 cameras is enough for about six pairs.

The first round of repairs has no such limit. It can take minutes if a wrong channel passes many
hundreds of shufflers, or if a repair needs about twenty changes on one correct channel's path.
