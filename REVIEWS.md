# Reviews

## 2027-01-09, at 1a59d01
One bug, and some gaps for the owner to decide on. Sheets below have the header
`server,input,channel,sound,side,delay_ms`.

### What was tried
- The 29 given cases, which all match.
- 30,000 generated trucks, ordinary and tangled, with pictures, loops and up to six slips. The full
  report and each server's were compared with a model written for this review: paths, delays, verdicts,
  exit codes, counts, order, and random subsets of the changes. None crashed or spoiled a correct row.
- Making the changes from two servers' reports at once (40,000 trucks), which spoiled nothing, and lining
  the servers up in turn (40,000 trucks, see gap 1).
- Odd sheets, dumps and command lines: quotes, other separators, repeated columns, line endings, non-ASCII
  names, delays and channels of 2^63 - 1, a file twice, cut short, linked or piped, and a full disk.
- 108 badly set trucks of 12 to 96 cameras. The slowest took 36 s, with 1,460 channels, and nearly
  every route and a third of the shuffles set at random. Those of 12 cameras took under 3 s.

### Bug: a `--server` fix puts commentary on another server, and the report doesn't say so
The sheet has `VT1,a,1,crowd,,0` and `VT2,a,1,crowd,,0`, and the dump is:

    source DESK
    sound DESK.out:1 crowd crowd mono
    sound DESK.out:2 commentary english mono
    router R
    shuffler SH
    server VT1
    server VT2
    cable DESK.out to R.desk
    cable R.out to VT1.a
    cable R.out to SH.in
    cable SH.out to VT2.a
    route R.out off
    shuffle SH.out:1 from in:2

- **What it did:** `--server VT1` suggests just `route R.out from desk`, and never mentions VT2 or
  commentary. Once that's made, VT2.a:1 goes from SILENCE to UNWANTED COMMENTARY. The full report's two
  changes put both rows right. It happened on 217 of the 30,000 trucks.
- **The right answer:** a warning, or no such suggestion. NOTES.md says that "a fix for one channel may
  put commentary on another that was wrong anyway, and the report then says so", with no exception for
  `--server`. The ticket gives entries only to the server's own rows, so the owner may prefer to change
  that rule. The harm is limited, since the row was already wrong and VT2's own report shows it.

### Gaps for the owner to decide on
Each was seen, and each follows the rules as they're written.

1. **Lining up one server can leave the next with no fix.** VT1 and VT2 each want their own camera on
   channel 1 and the crowd on 2, from their own shufflers. The crowd is off in both, and VT2 is routed from
   VT1's. The full report fixes everything with three changes. But after `--server VT1`'s change, VT2's
   crowd is correct by accident, so rule 4 protects it. Both reports then leave VT2's wrong camera under
   NO SAFE FIX FOUND, though turning on its own crowd and then changing its route would spoil nothing.
   Of the 40,000 trucks, 18 that the full report fixed ended like this. Should a fix be offered if it's
   only safe in one order?
2. **Ditto marks hide a row, and give a false all-clear.** Add a `notes` column, and the rows
   `VT1,a,1,crowd,,0,"` and `VT2,a,1,silence,,,"`. With the dump above and `route R.out from desk`, it
   prints `Checked 1 channel: all correct.` and exits with 0, while VT2.a:1 has commentary. That's valid
   CSV, in which the second row is part of a note, so it takes a sheet that was typed by hand. Should a
   cell that holds what looks like a row be refused?
3. **Promised silence passes when the dump is incomplete.** With the same dump and only the VT2 row, the
   run exits with 0 if the last line is cut off, or is misspelled `from In:2`. Likewise, `--server VT2`
   exits with 0 if its wrong row is spelled `vt2`, which the dump doesn't have. Should these be warned of?
4. **A held-back fix can stay held back** (the open question in NOTES.md). Say that VT1's wrong picture
   needs a route that also carries VT2's crowd, which is late for good but could come from a desk instead.
   `--server VT1` names VT2's row as in the way, and `--server VT2` suggests nothing, so lining up VT2
   first doesn't help. The full report has both changes. But the second reads as useless (OUT OF STEP at
   9 ms, before and after), and nothing says that skipping it loses the crowd.
5. **A server can get no fix when one safe change would put all its rows right,** because the whole
   truck's advice went another way, and that way is held back. In the 30,000 trucks, 74 had a row under a
   server's NO SAFE FIX FOUND that one more change would have fixed safely, and no full report did.
   Should a server get a search of its own then?
6. **What isn't on the sheet isn't protected,** as README.md says. A route that also fed a declared
   server with no rows was switched to another camera, picture and all, without a word.
7. **The search can miss a fix,** as README.md says. With every route of a 12-camera truck on one camera,
   it fixed 101 of 106 rows. Of 30,000 tangled trucks with two slips, it left a row wrong on 6 whose
   slips were safe to undo. That happened on none of 30,000 ordinary ones.
