PATHS
VT.a:picture  NO PICTURE: no picture; promised cam1
    VT.a:picture <- R.vt:picture <- R.mix:picture, which has no cable
VT.a:2  SILENCE: no sound; promised crowd at 0 ms
    VT.a:2 <- R.vt:2 <- R.mix:2, which has no cable

SUGGESTED CHANGES
1. route R.vt (dump line 14)
    now:     route R.vt from mix
    make it: route R.vt from cam1
    VT.a:picture  NO PICTURE: no picture; promised cam1
    VT.a:2  SILENCE: no sound; promised crowd at 0 ms
        after the changes, SILENCE: no sound; promised crowd at 0 ms

NO SAFE FIX FOUND
R.mix has no cable
    VT.a:2  SILENCE: no sound; promised crowd at 0 ms
        after the changes, SILENCE: no sound; promised crowd at 0 ms

Checked 2 channels: 2 wrong, of which the suggested changes fix 1.
