# Reviews

## 2027-01-09, at 1a59d01
One bug, and some gaps for the owner to decide on. Sheets below have the header
`server,input,channel,sound,side,delay_ms`.

### What was tried
- The 29 given cases, which all match.
- 30,000 generated trucks, ordinary and tangled, with pictures, loops and up to six slips. The full
  report and each server's were compared with a model written for this review: paths, delays, verdicts,
  exit codes, counts, order, and random subsets of the changes. None crashed or spoiled a correct row.
- Making the changes from two servers' reports at once (40,000 trucks), which spoiled nothing, and lining
  the servers up in turn (40,000 trucks, see gap 1).
- Odd sheets, dumps and command lines: quotes, other separators, repeated columns, line endings, non-ASCII
  names, delays and channels of 2^63 - 1, a file twice, cut short, linked or piped, and a full disk.
- 108 badly set trucks of 12 to 96 cameras. The slowest took 36 s, with 1,460 channels, and nearly
  every route and a third of the shuffles set at random. Those of 12 cameras took under 3 s.

### Bug: a `--server` fix puts commentary on another server, and the report doesn't say so
The sheet has `VT1,a,1,crowd,,0` and `VT2,a,1,crowd,,0`, and the dump is:

    source DESK
    sound DESK.out:1 crowd crowd mono
    sound DESK.out:2 commentary english mono
    router R
    shuffler SH
    server VT1
    server VT2
    cable DESK.out to R.desk
    cable R.out to VT1.a
    cable R.out to SH.in
    cable SH.out to VT2.a
    route R.out off
    shuffle SH.out:1 from in:2

- **What it did:** `--server VT1` suggests just `route R.out from desk`, and never mentions VT2 or
  commentary. Once that's made, VT2.a:1 goes from SILENCE to UNWANTED COMMENTARY. The full report's two
  changes put both rows right. It happened on 217 of the 30,000 trucks.
- **The right answer:** a warning, or no such suggestion. NOTES.md says that "a fix for one channel may
  put commentary on another that was wrong anyway, and the report then says so", with no exception for
  `--server`. The ticket gives entries only to the server's own rows, so the owner may prefer to change
  that rule. The harm is limited, since the row was already wrong and VT2's own report shows it.

### Gaps for the owner to decide on
Each was seen, and each follows the rules as they're written.

1. **Lining up one server can leave the next with no fix.** VT1 and VT2 each want their own camera on
   channel 1 and the crowd on 2, from their own shufflers. The crowd is off in both, and VT2 is routed from
   VT1's. The full report fixes everything with three changes. But after `--server VT1`'s change, VT2's
   crowd is correct by accident, so rule 4 protects it. Both reports then leave VT2's wrong camera under
   NO SAFE FIX FOUND, though turning on its own crowd and then changing its route would spoil nothing.
   Of the 40,000 trucks, 18 that the full report fixed ended like this. Should a fix be offered if it's
   only safe in one order?
2. **Ditto marks hide a row, and give a false all-clear.** Add a `notes` column, and the rows
   `VT1,a,1,crowd,,0,"` and `VT2,a,1,silence,,,"`. With the dump above and `route R.out from desk`, it
   prints `Checked 1 channel: all correct.` and exits with 0, while VT2.a:1 has commentary. That's valid
   CSV, in which the second row is part of a note, so it takes a sheet that was typed by hand. Should a
   cell that holds what looks like a row be refused?
3. **Promised silence passes when the dump is incomplete.** With the same dump and only the VT2 row, the
   run exits with 0 if the last line is cut off, or is misspelled `from In:2`. Likewise, `--server VT2`
   exits with 0 if its wrong row is spelled `vt2`, which the dump doesn't have. Should these be warned of?
4. **A held-back fix can stay held back** (the open question in NOTES.md). Say that VT1's wrong picture
   needs a route that also carries VT2's crowd, which is late for good but could come from a desk instead.
   `--server VT1` names VT2's row as in the way, and `--server VT2` suggests nothing, so lining up VT2
   first doesn't help. The full report has both changes. But the second reads as useless (OUT OF STEP at
   9 ms, before and after), and nothing says that skipping it loses the crowd.
5. **A server can get no fix when one safe change would put all its rows right,** because the whole
   truck's advice went another way, and that way is held back. In the 30,000 trucks, 74 had a row under a
   server's NO SAFE FIX FOUND that one more change would have fixed safely, and no full report did.
   Should a server get a search of its own then?
6. **What isn't on the sheet isn't protected,** as README.md says. A route that also fed a declared
   server with no rows was switched to another camera, picture and all, without a word.
7. **The search can miss a fix,** as README.md says. With every route of a 12-camera truck on one camera,
   it fixed 101 of 106 rows. Of 30,000 tangled trucks with two slips, it left a row wrong on 6 whose
   slips were safe to undo. That happened on none of 30,000 ordinary ones.

## 2027-01-09, at 1ee0ef6
A second look, at what the review above left out. One new bug, and three more gaps. The code hasn't
changed, so the bug above still stands. Sheets have the same header, unless a tolerance is given.

### What was tried
- 100,000 generated trucks in seven layouts, among them two routers with tie lines, a central audio
  matrix and a daisy chain. They had up to ten slips, and some had a cable pulled, crossed or slow. In the
  full report and each server's, a new model checked whether each change is needed, the "now" lines and
  their numbers, and the reasons under NO SAFE FIX FOUND. None crashed or gave a wrong exit code or line.
- Every pair of wrong routes that's safe to undo, on three cameras in each layout (see gap 8).
- 148 trucks of 24 cameras: never set up, with no delays, with the desk unplugged or late, or with the
  wrong sheet, some with idle processors and 64-channel links. The slowest took 5 s.
- README's two slow cases. A repair of 16 delays in a row on a correct channel's path took 21 s, and one of
  18 took 127 s. A wrong channel through 800 shufflers took 2 s. No real truck is likely to have either.
- More spreadsheet exports, spellings of numbers and command lines. None was misread.

### Bug: `--server` suggests another server's change, which puts its own row out of step
The sheet has `VT1,a,1,crowd,,80` and `VT2,a,1,crowd,,40`, and the dump is:

    source DESK
    sound DESK.out:1 crowd crowd mono
    router R
    shuffler SH
    server VT1
    server VT2
    cable DESK.out to R.desk
    cable R.out to SH.in
    cable SH.out to VT1.a
    cable SH.out to VT2.a
    route R.out off
    shuffle SH.out:1 from in:1 delay 40

- **What it did:** `--server VT2` gives two changes. The first is `shuffle SH.out:1 from in:1 delay 80`,
  which only VT1 wants, and the second is `route R.out from desk`. It says that VT2.a:1 needs both, and
  leaves it OUT OF STEP at 80 ms, under NO SAFE FIX FOUND.
- **The right answer:** no change to the delay. The ticket says that "the only changes suggested are ones
  that its wrong rows need", and NOTES.md that "a change that only passes through a wrong row, for another
  server's sake, isn't suggested". With the route alone, VT2 is all correct and no row is worse.
- The rows don't have to compete for the delay. With `delay 100` on VT2's cable, its row is late whatever
  is set, and its report still has the change that takes it from 140 ms to 180.
- It's rare. On 35 of the 100,000 trucks, a server's report had a change that could be left out with no row
  on any server the worse for it. One told a server's operator to switch its own camera's route, which was
  right, to another camera. No full report had such a change.

### More gaps for the owner to decide on
8. **With two routers, two ordinary slips can get no fix.** Each of two cameras goes through router R to
   its own shuffler, which adds the crowd, and then through R, a tie line and router R2 to its server input.
   Give the second shuffler camera 1, and the second input the first tie line. Putting those two routes back
   is safe in either order, and makes every row correct. The report suggests nothing, and names camera 1's
   route, which is right, as "shared with other channels". With three cameras and no picture rows, that
   happened for 48 of 849 pairs of wrong routes. It never did with one router, or with picture rows.
   README.md allows that the search can miss a fix, but its "two ordinary slips" are only tested with one
   router, and it doesn't say so. Do your trucks have tie lines?
9. **A missing cable is often blamed on a setting that's right.** Put that truck right, and take out the
   cable from R to the first shuffler. PATHS shows where the path ends, but NO SAFE FIX FOUND says that the
   first tie line's route "is shared with other channels", and nothing of the cable. Of 1,122 trucks whose
   only fault was one missing cable, 652 had a NO SAFE FIX FOUND that didn't name it. On some, the advice
   was to bypass the shuffler, which fixes the picture alone. Should a missing cable be named first?
10. **A fix can leave the two sides of a pair apart,** as NOTES.md warns. Both are promised at 40 +/- 5 ms,
    the left is at 44, and the right is off. The advice brings the right in at 40, though 44 would also
    keep the promise, and doesn't mention the 4 ms between them. Should it match the other side when it can?
