PATHS
VT1.a:1  ok: cam1 at 2 ms
    VT1.a:1 <- CAM1.out:1 (+2 ms)
VT1.a:2  ok: no sound
    VT1.a:2 <- CAM1.out:2, which carries no sound
VT1.d:1  ok: no sound
    VT1.d:1, which has no cable

Checked 3 channels: all correct.
