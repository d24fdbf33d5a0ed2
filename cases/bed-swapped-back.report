PATHS
VT.a:1  ok: crowd left at 0 ms
    VT.a:1 <- E1.out:1 <- E1.bed:2 <- BED.out:2 <- BED.desk:1 <- DESK.out:1
VT.b:2  SWAPPED SIDES: crowd left at 0 ms; promised crowd right at 0 ms
    VT.b:2 <- BED.out:2 <- BED.desk:1 <- DESK.out:1

NO SAFE FIX FOUND
shuffle BED.out:2 (dump line 11) is shared with other channels
    VT.b:2  SWAPPED SIDES: crowd left at 0 ms; promised crowd right at 0 ms
        fixing it there could spoil VT.a:1

Checked 2 channels: 1 wrong, of which the suggested changes fix 0.
