PATHS
VT.a:1  ok: cam1 left at 40 ms
    VT.a:1 <- RTR.a:1 <- RTR.e1:1 <- E1.out:1 (+40 ms) <- E1.cam:1 <- RTR.to-e1:1 <- RTR.cam1:1 <- CAM.c1:1
VT.a:2  ok: cam1 right at 40 ms
    VT.a:2 <- RTR.a:2 <- RTR.e1:2 <- E1.out:2 (+40 ms) <- E1.cam:2 <- RTR.to-e1:2 <- RTR.cam1:2 <- CAM.c1:2
VT.a:3  ok: crowd at 40 ms
    VT.a:3 <- RTR.a:3 <- RTR.e1:3 <- E1.out:3 (+40 ms) <- E1.pitch:1 <- PITCH.out:1
VT.b:1  WRONG SOUND: cam1 right at 80 ms; promised cam2 left at 40 ms
    VT.b:1 <- RTR.b:1 <- RTR.e2:1 <- E2.out:1 (+40 ms) <- E2.cam:2 <- RTR.to-e2:2 <- RTR.e1:2 <- E1.out:2 (+40 ms) <- E1.cam:2 <- RTR.to-e1:2 <- RTR.cam1:2 <- CAM.c1:2
VT.b:2  WRONG SOUND: cam1 left at 80 ms; promised cam2 right at 40 ms
    VT.b:2 <- RTR.b:2 <- RTR.e2:2 <- E2.out:2 (+40 ms) <- E2.cam:1 <- RTR.to-e2:1 <- RTR.e1:1 <- E1.out:1 (+40 ms) <- E1.cam:1 <- RTR.to-e1:1 <- RTR.cam1:1 <- CAM.c1:1
VT.b:3  ok: crowd at 40 ms
    VT.b:3 <- RTR.b:3 <- RTR.e2:3 <- E2.out:3 (+40 ms) <- E2.pitch:1 <- PITCH.out:1

SUGGESTED CHANGES
1. route RTR.to-e2 (dump line 30)
    now:     route RTR.to-e2 from e1
    make it: route RTR.to-e2 from cam2
    VT.b:1  WRONG SOUND: cam1 right at 80 ms; promised cam2 left at 40 ms
        also needs change 2
    VT.b:2  WRONG SOUND: cam1 left at 80 ms; promised cam2 right at 40 ms
        also needs change 3
2. shuffle E2.out:1 (dump line 32)
    now:     shuffle E2.out:1 from cam:2 delay 40
    make it: shuffle E2.out:1 from cam:1 delay 40
    VT.b:1  WRONG SOUND: cam1 right at 80 ms; promised cam2 left at 40 ms
        also needs change 1
3. shuffle E2.out:2 (dump line 33)
    now:     shuffle E2.out:2 from cam:1 delay 40
    make it: shuffle E2.out:2 from cam:2 delay 40
    VT.b:2  WRONG SOUND: cam1 left at 80 ms; promised cam2 right at 40 ms
        also needs change 1

Checked 6 channels: 2 wrong, of which the suggested changes fix 2.
