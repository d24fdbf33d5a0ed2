PATHS
VT.a:1  SILENCE: no sound; promised cam1 at 0 ms
    VT.a:1 <- R.vt:1 <- R.mix:1 <- SH.out:1 <- SH.cam:1, which has no cable
VT.a:2  ok: crowd at 0 ms
    VT.a:2 <- R.vt:2 <- R.mix:2 <- SH.out:2 <- SH.desk:1 <- DESK.out:1

NO SAFE FIX FOUND
SH.cam has no cable
    VT.a:1  SILENCE: no sound; promised cam1 at 0 ms
        changing route R.vt (dump line 14) instead could spoil VT.a:2

Checked 2 channels: 1 wrong, of which the suggested changes fix 0.
