PATHS
VT10.a:picture  NO PICTURE: no picture; promised cam2
    VT10.a:picture <- E2.out:picture <- E2.v:picture <- R.e2:picture, which is switched off
VT10.a:1  NOT TIMED: crowd left at 40 ms; promised crowd left with the picture
    VT10.a:1 <- E2.out:1 (+37 ms) <- E2.bed:1 <- BED.out:1 <- BED.in:1 <- DESK.out:1 (+3 ms)
VT10.a:2  NOT TIMED: crowd right at 3 ms; promised crowd right with the picture
    VT10.a:2 <- E2.out:2 <- E2.bed:2 <- BED.out:2 <- BED.in:2 <- DESK.out:2 (+3 ms)

SUGGESTED CHANGES
1. route R.e2 (dump line 26)
    now:     route R.e2 off
    make it: route R.e2 from cam2
    VT10.a:picture  NO PICTURE: no picture; promised cam2
    VT10.a:1  NOT TIMED: crowd left at 40 ms; promised crowd left with the picture
    VT10.a:2  NOT TIMED: crowd right at 3 ms; promised crowd right with the picture
        also needs change 2
2. shuffle E2.out:2 (dump line 32)
    now:     shuffle E2.out:2 from bed:2
    make it: shuffle E2.out:2 from bed:2 delay 37
    VT10.a:2  NOT TIMED: crowd right at 3 ms; promised crowd right with the picture
        also needs change 1

Checked 3 channels on VT10: 3 wrong, of which the suggested changes fix 3.
