PATHS
VT2.a:1  SILENCE: no sound; promised crowd at 40 ms
    VT2.a:1 (+100 ms) <- SH.out:1 (+40 ms) <- SH.in:1 <- R.out:1, which is switched off

SUGGESTED CHANGES
1. route R.out (dump line 11)
    now:     route R.out off
    make it: route R.out from desk
    VT2.a:1  SILENCE: no sound; promised crowd at 40 ms
        after the changes, OUT OF STEP: crowd at 140 ms; promised crowd at 40 ms

NO SAFE FIX FOUND
No delay setting on the path can make up the difference
    VT2.a:1  SILENCE: no sound; promised crowd at 40 ms
        after the changes, OUT OF STEP: crowd at 140 ms; promised crowd at 40 ms

Checked 1 channel on VT2: 1 wrong, of which the suggested changes fix 0.
