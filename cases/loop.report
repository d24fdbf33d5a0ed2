PATHS
VT.a:1  LOOP: no source; promised crowd at 1 ms
    VT.a:1 <- R.vt:1 (+1 ms) <- R.back:1 <- loops back to R.vt:1
VT.a:2  LOOP: no source; promised silence
    VT.a:2 <- R.vt:2 (+1 ms) <- R.back:2 <- loops back to R.vt:2

SUGGESTED CHANGES
1. route R.vt (dump line 8)
    now:     route R.vt from back
    make it: route R.vt from desk
    VT.a:1  LOOP: no source; promised crowd at 1 ms
    VT.a:2  LOOP: no source; promised silence

Checked 2 channels: 2 wrong, of which the suggested changes fix 2.
