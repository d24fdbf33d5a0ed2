PATHS
VT.a:1  ok: cam1 left at 38 ms
    VT.a:1 (+36 ms) <- CAM.out:1 (+2 ms)
VT.a:2  ok: no sound
    VT.a:2 (+36 ms) <- CAM.out:2, which carries no sound

Checked 2 channels: all correct.
