# audiotrace

Before a match, a truck engineer needs each video server to record the sounds and pictures that were
promised. This command compares the production's recording sheet with a dump of the truck's equipment.
It follows each channel back through cables, routers and shufflers, adds up the delays, and says what's
wrong and which settings to change. It only reads its two files, and changes nothing.

## Checking a truck
    stet build
    tmp/main example/sheet.csv example/truck.txt

The [report](example/report.txt) gives every channel's path, then the suggested changes, and then the
channels that it found no safe fix for, with the reason. The first suggestion is this:

    1. route RTR.vt2 (dump line 19)
        now:     route RTR.vt2 from cam1
        make it: route RTR.vt2 from cam2
        VT2.a:1  WRONG SOUND: cam1 left at 3 ms; promised cam2 left at 3 ms
        VT2.a:2  WRONG SOUND: cam1 right at 3 ms; promised cam2 right at 3 ms

You can make any of the changes, in any order, without spoiling a channel that was correct. A channel
that was wrong ends up as the report says, and no worse, once you've made all the changes that it's
listed under. Part of the way there, it may be worse.

"No worse" means that a correct channel stays correct, one whose only fault is its timing keeps its
sound, and one that's only swapped keeps its source. All other faults rank the same, whether of sound or
of picture. So a late sound may get later, and wrong silence may become unwanted commentary, in which
case the report says so.

The exit code is 0 if every channel is correct, 1 if any is wrong, 2 for bad input, and 3 if the report
couldn't be written.

### One server at a time
    tmp/main --server VT2 example/sheet.csv example/truck.txt

This reports on just the rows whose `server` is exactly `VT2`, suggests only the changes that they need,
and exits with 0 if they're all correct. The whole of both files is still checked, and the other servers'
rows are still protected, so it takes as long as a full run.

If the changes that the server needs would leave another server's wrong row worse, that fix is held back,
and "could spoil" names the row. Lining up that server first may clear the way, and the full report still
has the fix. Any other server's row that would newly get unwanted commentary, once all the changes are
made, is listed under COMMENTARY ON OTHER SERVERS.

## The sheet
The [sheet](example/sheet.csv) is UTF-8 CSV with a header, and a row for each channel. Its separator may
be a comma, `;`, `|` or a tab. Other columns than these are ignored.

| Column | Holds |
|-|-|
| `server`, `input`, `channel` | where it's recorded. Channels count from 1, and `picture` is the input's picture |
| `sound` | a sound's name from the dump, or `silence`, for which the cells below may be blank. On a picture row it's the picture's name, and they're ignored |
| `side` | `left`, `right` or `mono`. Blank is mono |
| `delay_ms` | the total delay that it should have, or `picture` for that of its input's picture |
| `tolerance_ms` | how far off that may be, either way. Blank, or no such column, is 0 |

A lone `"`, such as a ditto mark, opens a quoted cell that runs on to the next `"`, over any rows in
between. So a cell is refused if it holds both a line break and enough separators to make a row: six or
more, if the header has seven columns. If the cell opens with a lone `"`, the separators inside the row's
other cells count too. A line with too few cells to be a row can still pass as part of a note.

## The dump
The [dump](example/truck.txt) has a statement on each line, in any order. Lines end with LF or CR LF. `#`
starts a comment at the start of a line or after white space. Anywhere else outside a comment, it's
refused. Names are case-sensitive, and have no spaces, `.`, `:` or `#`.

    source NAME [latency MS]
    router NAME [latency MS]
    shuffler NAME [latency MS]
    server NAME
    sound SOURCE.OUTPUT:CHANNEL (camera | commentary | crowd | other) NAME (left | right | mono)
    picture SOURCE.OUTPUT NAME [delay MS]
    pass SHUFFLER.OUTPUT from INPUT [delay MS]
    cable DEVICE.OUTPUT to DEVICE.INPUT [delay MS]
    spare SERVER.INPUT
    route ROUTER.OUTPUT (from INPUT | off)
    shuffle SHUFFLER.OUTPUT:CHANNEL (from INPUT:CHANNEL [delay MS] | off)

Cables and routes carry all of a port's channels together, with its picture, and a shuffle sets one audio
channel. An output may have several cables, and an input one. A suggestion only changes routes and
shuffles, with their delays. One that isn't listed is off, but list a shuffler's unused channels as `off`
if suggestions may use them.

A row is always wrong on an input that the dump never names, since it may be misspelled. If the input
really has no cable, say so with a `spare` line, and silence is then correct there.

## Pictures
`picture` says what a source's output shows, and `pass` says which input's picture a shuffler's output
carries. There the picture takes the device's latency and also the line's delay, which sound doesn't.
Without its line, such an output carries no picture. Pictures are named apart from sounds, and several
outputs may show the same one.

A picture row counts as a channel, and is correct if its picture arrives, at any delay. A sound can only
be timed by the picture on an input that has a picture row. While that row is wrong there's nothing to
measure against, so the right sound is `NOT TIMED`. In this example, the
[report](example/pictures-report.txt) finds the wrong camera, and aims the crowd's delay at the right
one's picture:

    tmp/main example/pictures.csv example/pictures.txt

## What's proved, and what's only tested
These are **proved** for every truck, as its two files were read:
- Each channel is traced along the one path that the dump gives it, as far as its end or its loop. Its
  delay is the exact sum of the latencies and delays on that path.
- A channel is called correct exactly when it keeps its row's promise, and otherwise it gets the right
  fault. A sound that's timed by the picture is measured against the one on its own input's picture row.
  No row is correct on an input that the dump doesn't name.
- The report has every row once, in order. With `--server`, it has just that server's rows, and at least
  one, with the same paths and verdicts. Apart from `--help`, exit code 0 or 1 means that the whole report
  was printed, and 0 that every row in it is correct.
- Each suggestion has a wrong channel listed under it, and none repeats a setting or leaves it as it is.
  Once you make all the changes that a channel is listed under, it's correct, whichever others you make,
  or else the report says what will still be wrong.
- If making all the changes newly gives any row unwanted commentary, the report has an entry for that.
- No line of a dump replaces what another has said.

These are **checked on every run**, and the program would stop without a report if one failed:
- A correct channel on any server stays correct, whichever of the changes are made. The check is proved
  never to pass an unsafe plan.
- A wrong channel is no worse once its changes are made. With `--server`, no row on any server is worse
  once all the changes are made.
- Each "make it" line, when it's read as a line of the dump, gives the very change that was checked.

The rest is **only tested**, mostly on generated trucks and against a separate model:
- Reading the files and the command line is only tested, as is refusing bad ones. So check that the
  closing line counts all your rows.
- The proofs say which entries the report has, and not how they're worded. Its wording, its closing count
  and its NO SAFE FIX FOUND section are only tested, as is the rest of COMMENTARY ON OTHER SERVERS.
- Nothing proves that the search finishes, or that its advice does any good, or that a server needs each
  change that it gets. In the tests, one wrong setting is put right by one change. With one router, two
  ordinary slips get advice that's at least as good as undoing them, whenever that's safe. That's tried
  on up to a dozen cameras, or five with pictures.

With tie lines, the same is tested for two wrong routes, with and without picture rows, on two to six
cameras. Each camera has its own shuffler and tie lines in these layouts, and slips in shufflers aren't
tried on them:
- camera, router, shuffler, the same router, tie line, second router, server
- the same, with a spare tie line in each direction
- camera, router, tie line, second router, shuffler, the second router again, server
- three routers: one for the cameras, one for the shufflers and one for the servers
- camera, router, shuffler, second router, server, with tie lines that bypass the shufflers

It's also tried on small trucks of two routers and two shufflers that are cabled at random, and for one
pair of routes on 96 cameras.

## Limits
**Only channels on the sheet are protected.** To protect a feed to air or a monitor, declare it as a
server and give it rows. A picture without a row may be taken away to fetch a sound. A sound whose row
gives a number is only held to that number, so a suggestion may move the picture under it.

**A mistake in the files can pass.** Promised silence can pass on a dump that's cut short, or that
misspells a shuffle's input. `--server` skips a row whose server is misspelled.

**A row that's correct by accident is protected,** and can block a fix that's only safe in one order
([an example](cases/correct-by-accident.report)). Lining up one server can cause this on the next.

**A server has no search of its own.** Its changes come from the advice for the whole truck, so it can
miss a safe fix, and a held-back fix can stay held back.

**The search doesn't try every combination.** It can leave a fixable channel under NO SAFE FIX FOUND, or
suggest more changes than are needed, or ones further from the server, and the advice can then depend on
the order of the rows and lines. It's still safe to follow. [NOTES.md](NOTES.md) says which advice is
best, and the search can miss it in these cases:
- Several slips meet on the same channels, and two channels at once would have to pass up the repair that
  looks best for each. A bypassed shuffler with a swapped pair and a wrong delay can get no fix, if another
  camera's pair is swapped too, or if another server's picture has been given that shuffler.
- A sound has several ways to one place. Only one of those with the fewest changes is tried, unless one or
  two routes are all that it takes. That can hide the fix for two wrong routes and a wrong shuffle on a
  truck with tie lines, or for a bypassed shuffler that's fed from its own output and has a swapped pair.
- A picture has a slower way to its server, such as through a synchronizer, and there's a second slip.
  Several sounds can then be retimed where a route or two would have done. A picture that's already right
  is only moved at one route at a time.
- Rows could share one delay only at the edges of their tolerances. They can get a change each.
- About eighty or more channels are wrong, or a wrong one's path has hundreds of hops. The search stops
  improving its advice after a few seconds' worth of work, and the report doesn't say so. Trying routes
  in pairs has a limit of its own, which on 96 cameras is enough for about six pairs.
- A large truck has tie lines, no picture rows and every shuffle off. It gets little of its fix: on 24
  cameras of 16 channels, the advice fixed 62 of 384 rows.

**A badly set truck takes time.** With 1,536 channels that each have three faults, a run took 4 seconds,
and with 768 that can't be fixed, about 10. With 96 pictures as well, it took up to 11, or 36 with the
routes and a third of the shuffles set at random. The first round of repairs has no limit on its work. It
can take minutes if a wrong channel passes many hundreds of shufflers, or if a repair needs about twenty
changes on one correct channel's path.
