PATHS
VT.a:1  OUT OF STEP: cam1 left at 0 ms; promised cam1 left at 40 ms
    VT.a:1 <- RTR.a:1 <- RTR.cam1:1 <- CAM1.out:1
VT.a:2  OUT OF STEP: cam1 right at 0 ms; promised cam1 right at 40 ms
    VT.a:2 <- RTR.a:2 <- RTR.cam1:2 <- CAM1.out:2
VT.a:3  SILENCE: no sound; promised crowd at 40 ms
    VT.a:3 <- RTR.a:3 <- RTR.cam1:3 <- CAM1.out:3, which carries no sound

SUGGESTED CHANGES
1. route RTR.a (dump line 12)
    now:     route RTR.a from cam1
    make it: route RTR.a from e1
    VT.a:1  OUT OF STEP: cam1 left at 0 ms; promised cam1 left at 40 ms
        also needs change 2
    VT.a:2  OUT OF STEP: cam1 right at 0 ms; promised cam1 right at 40 ms
        also needs change 3
    VT.a:3  SILENCE: no sound; promised crowd at 40 ms
2. shuffle E1.out:1 (dump line 13)
    now:     shuffle E1.out:1 from in:2 delay 40
    make it: shuffle E1.out:1 from in:1 delay 40
    VT.a:1  OUT OF STEP: cam1 left at 0 ms; promised cam1 left at 40 ms
        also needs change 1
3. shuffle E1.out:2 (dump line 14)
    now:     shuffle E1.out:2 from in:1 delay 40
    make it: shuffle E1.out:2 from in:2 delay 40
    VT.a:2  OUT OF STEP: cam1 right at 0 ms; promised cam1 right at 40 ms
        also needs change 1

Checked 3 channels: 3 wrong, of which the suggested changes fix 3.
