PATHS
VT.a:1  ok: cam1 at 40 ms
    VT.a:1 <- RTR.a:1 <- RTR.e1:1 <- E1.out:1 (+40 ms) <- E1.cam:1 <- RTR.to-e1:1 <- RTR.cam1:1 <- CAM.c1:1
VT.a:2  ok: crowd at 40 ms
    VT.a:2 <- RTR.a:2 <- RTR.e1:2 <- E1.out:2 (+40 ms) <- E1.cam:2 <- RTR.to-e1:2 <- RTR.cam1:2 <- CAM.c1:2
VT.b:1  SILENCE: no sound; promised cam2 at 40 ms
    VT.b:1 <- RTR.b:1 <- RTR.e2:1 <- E2.out:1, which is switched off
VT.b:2  ok: crowd at 40 ms
    VT.b:2 <- RTR.b:2 <- RTR.e2:2 <- E2.out:2 (+40 ms) <- E2.cam:2 <- RTR.to-e2:2 <- RTR.cam1:2 <- CAM.c1:2

SUGGESTED CHANGES
1. shuffle E2.out:1 (dump line 27)
    now:     shuffle E2.out:1 off
    make it: shuffle E2.out:1 from cam:1 delay 40
    VT.b:1  SILENCE: no sound; promised cam2 at 40 ms
        also needs change 2
2. route RTR.to-e2 (dump line 25)
    now:     route RTR.to-e2 from cam1
    make it: route RTR.to-e2 from cam2
    VT.b:1  SILENCE: no sound; promised cam2 at 40 ms
        also needs change 1

Checked 4 channels: 1 wrong, of which the suggested changes fix 1.
