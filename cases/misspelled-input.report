PATHS
VT1.a:1  ok: cam1 at 2 ms
    VT1.a:1 <- CAM1.out:1 (+2 ms)
VT1.A:3  NO SUCH INPUT: no sound; promised silence
    VT1.A:3, which has no cable
VT1.A:4  NO SUCH INPUT: no sound; promised silence
    VT1.A:4, which has no cable

NO SAFE FIX FOUND
The dump has no input named VT1.A
    VT1.A:3  NO SUCH INPUT: no sound; promised silence
    VT1.A:4  NO SUCH INPUT: no sound; promised silence

Checked 3 channels: 2 wrong, of which the suggested changes fix 0.
