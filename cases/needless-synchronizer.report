PATHS
VT.a:picture  ok: cam1 at 40 ms
    VT.a:picture <- R.a:picture <- R.e1:picture <- E1.out:picture (+1 ms) <- E1.v:picture <- R.to-e1:picture <- R.cam1:picture <- CAM1.out:picture (+39 ms)
VT.a:1  ok: crowd left at 40 ms
    VT.a:1 <- R.a:1 <- R.e1:1 <- E1.out:1 (+40 ms) <- E1.desk:1 <- DESK.out:1
VT.a:2  ok: crowd right at 40 ms
    VT.a:2 <- R.a:2 <- R.e1:2 <- E1.out:2 (+40 ms) <- E1.desk:2 <- DESK.out:2
VT.a:3  ok: cam1 at 40 ms
    VT.a:3 <- R.a:3 <- R.e1:3 <- E1.out:3 (+38 ms) <- E1.v:1 <- R.to-e1:1 <- R.cam1:1 <- CAM1.out:1 (+2 ms)
VT.b:picture  ok: cam2 at 81 ms
    VT.b:picture (+1 ms) <- R.b:picture <- R.e2:picture <- E2.out:picture (+1 ms) <- E2.v:picture <- R.to-e2:picture <- R.sync:picture <- SYNC.out:picture (+40 ms) <- SYNC.in:picture <- CAM2.out:picture (+39 ms)
VT.b:1  OUT OF STEP: crowd left at 41 ms; promised crowd left with the picture at 81 +/- 2 ms
    VT.b:1 (+1 ms) <- R.b:1 <- R.e2:1 <- E2.out:1 (+40 ms) <- E2.desk:1 <- DESK.out:1
VT.b:2  OUT OF STEP: crowd right at 41 ms; promised crowd right with the picture at 81 +/- 2 ms
    VT.b:2 (+1 ms) <- R.b:2 <- R.e2:2 <- E2.out:2 (+40 ms) <- E2.desk:2 <- DESK.out:2

SUGGESTED CHANGES
1. route R.to-e2 (dump line 26)
    now:     route R.to-e2 from sync
    make it: route R.to-e2 from cam2
    VT.b:1  OUT OF STEP: crowd left at 41 ms; promised crowd left with the picture at 81 +/- 2 ms
    VT.b:2  OUT OF STEP: crowd right at 41 ms; promised crowd right with the picture at 81 +/- 2 ms

Checked 7 channels: 2 wrong, of which the suggested changes fix 2.
