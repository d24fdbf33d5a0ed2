PATHS
VT.a:picture  ok: cam1 at 40 ms
    VT.a:picture <- R.a:picture <- R.e1:picture <- E1.out:picture (+1 ms) <- E1.v:picture <- R.to-e1:picture <- R.cam1:picture <- CAM1.out:picture (+39 ms)
VT.a:1  ok: crowd left at 40 ms
    VT.a:1 <- R.a:1 <- R.e1:1 <- E1.out:1 (+40 ms) <- E1.desk:1 <- DESK.out:1
VT.b:picture  ok: cam2 at 40 ms
    VT.b:picture (+1 ms) <- R.b:picture <- R.cam2:picture <- CAM2.out:picture (+39 ms)
VT.b:1  SILENCE: no sound; promised crowd left at 41 +/- 2 ms
    VT.b:1 (+1 ms) <- R.b:1 <- R.cam2:1 <- CAM2.out:1, which carries no sound

NO SAFE FIX FOUND
route R.b (dump line 22) is shared with other channels
    VT.b:1  SILENCE: no sound; promised crowd left at 41 +/- 2 ms
        fixing it there could spoil VT.b:picture

Checked 4 channels: 1 wrong, of which the suggested changes fix 0.
