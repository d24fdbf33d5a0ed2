PATHS
VT1.a:1  ok: cam1 at 0 ms
    VT1.a:1 <- R.vt1:1 <- R.mix1:1 <- SH1.out:1 <- SH1.cam:1 <- CAM1.out:1
VT1.a:2  ok: crowd at 0 ms
    VT1.a:2 <- R.vt1:2 <- R.mix1:2 <- SH1.out:2 <- SH1.desk:1 <- DESK.out:1
VT2.a:1  WRONG SOUND: cam1 at 0 ms; promised cam2 at 0 ms
    VT2.a:1 <- R.vt2:1 <- R.mix1:1 <- SH1.out:1 <- SH1.cam:1 <- CAM1.out:1
VT2.a:2  ok: crowd at 0 ms
    VT2.a:2 <- R.vt2:2 <- R.mix1:2 <- SH1.out:2 <- SH1.desk:1 <- DESK.out:1

NO SAFE FIX FOUND
route R.vt2 (dump line 21) is shared with other channels
    VT2.a:1  WRONG SOUND: cam1 at 0 ms; promised cam2 at 0 ms
        fixing it there could spoil VT2.a:2

Checked 4 channels: 1 wrong, of which the suggested changes fix 0.
