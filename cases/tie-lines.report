PATHS
VT.in1:1  ok: cam1 at 0 ms
    VT.in1:1 <- R2.vt1:1 <- R2.tie1:1 <- R.tie1:1 <- R.mix1:1 <- SH1.out:1 <- SH1.cam:1 <- R.sh1:1 <- R.cam1:1 <- CAM1.out:1
VT.in1:2  ok: crowd at 0 ms
    VT.in1:2 <- R2.vt1:2 <- R2.tie1:2 <- R.tie1:2 <- R.mix1:2 <- SH1.out:2 <- SH1.desk:1 <- DESK.out:1
VT.in2:1  WRONG SOUND: cam1 at 0 ms; promised cam2 at 0 ms
    VT.in2:1 <- R2.vt2:1 <- R2.tie1:1 <- R.tie1:1 <- R.mix1:1 <- SH1.out:1 <- SH1.cam:1 <- R.sh1:1 <- R.cam1:1 <- CAM1.out:1
VT.in2:2  ok: crowd at 0 ms
    VT.in2:2 <- R2.vt2:2 <- R2.tie1:2 <- R.tie1:2 <- R.mix1:2 <- SH1.out:2 <- SH1.desk:1 <- DESK.out:1

SUGGESTED CHANGES
1. route R2.vt2 (dump line 31)
    now:     route R2.vt2 from tie1
    make it: route R2.vt2 from tie2
    VT.in2:1  WRONG SOUND: cam1 at 0 ms; promised cam2 at 0 ms
        also needs change 2
2. route R.sh2 (dump line 29)
    now:     route R.sh2 from cam1
    make it: route R.sh2 from cam2
    VT.in2:1  WRONG SOUND: cam1 at 0 ms; promised cam2 at 0 ms
        also needs change 1

Checked 4 channels: 1 wrong, of which the suggested changes fix 1.
