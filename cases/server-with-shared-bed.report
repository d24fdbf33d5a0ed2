PATHS
VT1.a:picture  ok: cam1 at 40 ms
    VT1.a:picture <- E1.out:picture <- E1.v:picture <- R.e1:picture <- R.cam1:picture <- CAM1.out:picture (+40 ms)
VT1.a:1  SILENCE: no sound; promised crowd left with the picture at 40 +/- 2 ms
    VT1.a:1 <- E1.out:1 (+37 ms) <- E1.bed:1 <- BED.out:1, which is switched off
VT1.a:2  ok: crowd right at 40 ms
    VT1.a:2 <- E1.out:2 (+37 ms) <- E1.bed:2 <- BED.out:2 <- BED.in:2 <- DESK.out:2 (+3 ms)

SUGGESTED CHANGES
1. shuffle BED.out:1 (dump line 27)
    now:     shuffle BED.out:1 off
    make it: shuffle BED.out:1 from in:1
    VT1.a:1  SILENCE: no sound; promised crowd left with the picture at 40 +/- 2 ms

Checked 3 channels on VT1: 1 wrong, of which the suggested changes fix 1.
