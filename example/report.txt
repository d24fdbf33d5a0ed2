PATHS
VT1.a:1  SWAPPED SIDES: cam1 right at 40 ms; promised cam1 left at 40 ms
    VT1.a:1 <- SH.out:1 (+38 ms) <- SH.cam:2 <- RTR.sh:2 <- RTR.cam1:2 <- CAM1.out:2 (+2 ms)
VT1.a:2  SWAPPED SIDES: cam1 left at 40 ms; promised cam1 right at 40 ms
    VT1.a:2 <- SH.out:2 (+38 ms) <- SH.cam:1 <- RTR.sh:1 <- RTR.cam1:1 <- CAM1.out:1 (+2 ms)
VT1.a:3  UNWANTED COMMENTARY: english at 40 ms; promised crowd at 40 +/- 5 ms
    VT1.a:3 <- SH.out:3 (+40 ms) <- SH.booth:1 <- BOOTH.out:1
VT1.a:4  OUT OF STEP: english at 80 ms; promised english at 40 +/- 5 ms
    VT1.a:4 <- SH.out:4 (+80 ms) <- SH.booth:1 <- BOOTH.out:1
VT1.a:5  ok: silence
    VT1.a:5 <- SH.out:5, which is switched off
VT2.a:1  WRONG SOUND: cam1 left at 3 ms; promised cam2 left at 3 ms
    VT2.a:1 (+1 ms) <- RTR.vt2:1 <- RTR.cam1:1 <- CAM1.out:1 (+2 ms)
VT2.a:2  WRONG SOUND: cam1 right at 3 ms; promised cam2 right at 3 ms
    VT2.a:2 (+1 ms) <- RTR.vt2:2 <- RTR.cam1:2 <- CAM1.out:2 (+2 ms)
VT2.b:1  SILENCE: silence; promised crowd at 0 +/- 5 ms
    VT2.b:1, which has no cable

Checked 8 channels: 7 wrong.
