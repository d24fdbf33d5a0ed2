PATHS
VT1.a:picture  ok: cam1 at 40 ms
    VT1.a:picture <- E1.out:picture <- E1.v:picture <- R.e1:picture <- R.cam1:picture <- CAM1.out:picture (+40 ms)
VT1.a:1  ok: crowd left at 40 ms
    VT1.a:1 <- E1.out:1 (+37 ms) <- E1.bed:1 <- BED.out:1 <- BED.in:1 <- DESK.out:1 (+3 ms)
VT1.a:2  ok: crowd right at 40 ms
    VT1.a:2 <- E1.out:2 (+37 ms) <- E1.bed:2 <- BED.out:2 <- BED.in:2 <- DESK.out:2 (+3 ms)

Checked 3 channels on VT1: all correct.
