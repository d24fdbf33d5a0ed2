PATHS
VT.a:1  WRONG SOUND: cam2 left at 40 ms; promised cam1 left at 40 ms
    VT.a:1 <- RTR.a:1 <- RTR.e2:1 <- E2.out:1 (+40 ms) <- E2.in:1 <- RTR.to-e2:1 <- RTR.cam2:1 <- CAM2.out:1
VT.a:2  WRONG SOUND: cam2 right at 40 ms; promised cam1 right at 40 ms
    VT.a:2 <- RTR.a:2 <- RTR.e2:2 <- E2.out:2 (+40 ms) <- E2.in:2 <- RTR.to-e2:2 <- RTR.cam2:2 <- CAM2.out:2
VT.b:1  WRONG SOUND: cam1 left at 40 ms; promised cam2 left at 40 ms
    VT.b:1 <- RTR.b:1 <- RTR.e1:1 <- E1.out:1 (+40 ms) <- E1.in:1 <- RTR.to-e1:1 <- RTR.cam1:1 <- CAM1.out:1
VT.b:2  WRONG SOUND: cam1 right at 40 ms; promised cam2 right at 40 ms
    VT.b:2 <- RTR.b:2 <- RTR.e1:2 <- E1.out:2 (+40 ms) <- E1.in:2 <- RTR.to-e1:2 <- RTR.cam1:2 <- CAM1.out:2

SUGGESTED CHANGES
1. route RTR.a (dump line 12)
    now:     route RTR.a from e2
    make it: route RTR.a from e1
    VT.a:1  WRONG SOUND: cam2 left at 40 ms; promised cam1 left at 40 ms
    VT.a:2  WRONG SOUND: cam2 right at 40 ms; promised cam1 right at 40 ms
2. route RTR.b (dump line 24)
    now:     route RTR.b from e1
    make it: route RTR.b from e2
    VT.b:1  WRONG SOUND: cam1 left at 40 ms; promised cam2 left at 40 ms
    VT.b:2  WRONG SOUND: cam1 right at 40 ms; promised cam2 right at 40 ms

Checked 4 channels: 4 wrong, of which the suggested changes fix 4.
