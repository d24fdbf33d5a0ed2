PATHS
VT1.a:1  SWAPPED SIDES: cam1 right at 40 ms; promised cam1 left at 40 ms
    VT1.a:1 <- SH.out:1 (+38 ms) <- SH.cam:2 <- RTR.sh:2 <- RTR.cam1:2 <- CAM1.out:2 (+2 ms)
VT1.a:2  SWAPPED SIDES: cam1 left at 40 ms; promised cam1 right at 40 ms
    VT1.a:2 <- SH.out:2 (+38 ms) <- SH.cam:1 <- RTR.sh:1 <- RTR.cam1:1 <- CAM1.out:1 (+2 ms)
VT1.a:3  UNWANTED COMMENTARY: english at 40 ms; promised crowd at 40 +/- 5 ms
    VT1.a:3 <- SH.out:3 (+40 ms) <- SH.booth:1 <- BOOTH.out:1
VT1.a:4  OUT OF STEP: english at 80 ms; promised english at 40 +/- 5 ms
    VT1.a:4 <- SH.out:4 (+80 ms) <- SH.booth:1 <- BOOTH.out:1
VT1.a:5  ok: no sound
    VT1.a:5 <- SH.out:5, which is switched off
VT2.a:1  WRONG SOUND: cam1 left at 3 ms; promised cam2 left at 3 ms
    VT2.a:1 (+1 ms) <- RTR.vt2:1 <- RTR.cam1:1 <- CAM1.out:1 (+2 ms)
VT2.a:2  WRONG SOUND: cam1 right at 3 ms; promised cam2 right at 3 ms
    VT2.a:2 (+1 ms) <- RTR.vt2:2 <- RTR.cam1:2 <- CAM1.out:2 (+2 ms)
VT2.b:1  SILENCE: no sound; promised crowd at 0 +/- 5 ms
    VT2.b:1, which has no cable

SUGGESTED CHANGES
1. route RTR.vt2 (dump line 19)
    now:     route RTR.vt2 from cam1
    make it: route RTR.vt2 from cam2
    VT2.a:1  WRONG SOUND: cam1 left at 3 ms; promised cam2 left at 3 ms
    VT2.a:2  WRONG SOUND: cam1 right at 3 ms; promised cam2 right at 3 ms
2. shuffle SH.out:1 (dump line 25)
    now:     shuffle SH.out:1 from cam:2 delay 37
    make it: shuffle SH.out:1 from cam:1 delay 37
    VT1.a:1  SWAPPED SIDES: cam1 right at 40 ms; promised cam1 left at 40 ms
3. shuffle SH.out:2 (dump line 26)
    now:     shuffle SH.out:2 from cam:1 delay 37
    make it: shuffle SH.out:2 from cam:2 delay 37
    VT1.a:2  SWAPPED SIDES: cam1 left at 40 ms; promised cam1 right at 40 ms
4. shuffle SH.out:3 (dump line 27)
    now:     shuffle SH.out:3 from booth:1 delay 39
    make it: shuffle SH.out:3 from pitch:1 delay 39
    VT1.a:3  UNWANTED COMMENTARY: english at 40 ms; promised crowd at 40 +/- 5 ms
5. shuffle SH.out:4 (dump line 28)
    now:     shuffle SH.out:4 from booth:1 delay 79
    make it: shuffle SH.out:4 from booth:1 delay 39
    VT1.a:4  OUT OF STEP: english at 80 ms; promised english at 40 +/- 5 ms

NO SAFE FIX FOUND
VT2.b has no cable
    VT2.b:1  SILENCE: no sound; promised crowd at 0 +/- 5 ms

Checked 8 channels: 7 wrong, of which the suggested changes fix 6.
