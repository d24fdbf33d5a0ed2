PATHS
VT.a:1  SWAPPED SIDES: crowd right at 0 ms; promised crowd left at 0 ms
    VT.a:1 <- E1.out:1 <- E1.bed:1 <- BED.out:1 <- BED.desk:2 <- DESK.out:2
VT.a:2  SWAPPED SIDES: crowd left at 0 ms; promised crowd right at 0 ms
    VT.a:2 <- E1.out:2 <- E1.bed:2 <- BED.out:2 <- BED.desk:1 <- DESK.out:1
VT.b:1  SWAPPED SIDES: crowd right at 0 ms; promised crowd left at 0 ms
    VT.b:1 <- E2.out:1 <- E2.bed:1 <- BED.out:1 <- BED.desk:2 <- DESK.out:2
VT.b:2  SWAPPED SIDES: crowd left at 0 ms; promised crowd right at 0 ms
    VT.b:2 <- E2.out:2 <- E2.bed:2 <- BED.out:2 <- BED.desk:1 <- DESK.out:1
VT.c:1  UNWANTED COMMENTARY: english at 0 ms; promised crowd left at 0 ms
    VT.c:1 <- E3.out:1 <- E3.bed:3 <- BED.out:3 <- BED.booth:1 <- BOOTH.out:1
VT.c:2  SWAPPED SIDES: crowd left at 0 ms; promised crowd right at 0 ms
    VT.c:2 <- E3.out:2 <- E3.bed:2 <- BED.out:2 <- BED.desk:1 <- DESK.out:1
VT.c:3  ok: english at 0 ms
    VT.c:3 <- E3.out:3 <- E3.bed:3 <- BED.out:3 <- BED.booth:1 <- BOOTH.out:1

SUGGESTED CHANGES
1. shuffle BED.out:1 (dump line 10)
    now:     shuffle BED.out:1 from desk:2
    make it: shuffle BED.out:1 from desk:1
    VT.a:1  SWAPPED SIDES: crowd right at 0 ms; promised crowd left at 0 ms
    VT.b:1  SWAPPED SIDES: crowd right at 0 ms; promised crowd left at 0 ms
    VT.c:1  UNWANTED COMMENTARY: english at 0 ms; promised crowd left at 0 ms
        also needs change 3
2. shuffle BED.out:2 (dump line 11)
    now:     shuffle BED.out:2 from desk:1
    make it: shuffle BED.out:2 from desk:2
    VT.a:2  SWAPPED SIDES: crowd left at 0 ms; promised crowd right at 0 ms
    VT.b:2  SWAPPED SIDES: crowd left at 0 ms; promised crowd right at 0 ms
    VT.c:2  SWAPPED SIDES: crowd left at 0 ms; promised crowd right at 0 ms
3. shuffle E3.out:1 (dump line 26)
    now:     shuffle E3.out:1 from bed:3
    make it: shuffle E3.out:1 from bed:1
    VT.c:1  UNWANTED COMMENTARY: english at 0 ms; promised crowd left at 0 ms
        also needs change 1

Checked 7 channels: 6 wrong, of which the suggested changes fix 6.
