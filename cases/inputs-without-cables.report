PATHS
VT1.b:1  SILENCE: no sound; promised cam1 at 2 ms
    VT1.b:1, which has no cable
VT1.b:2  NO SUCH INPUT: no sound; promised silence
    VT1.b:2, which has no cable
VT1.d:1  SILENCE: no sound; promised cam1 at 2 ms
    VT1.d:1, which has no cable
VT1.d:2  ok: no sound
    VT1.d:2, which has no cable
VT2.a:1  NO SUCH SERVER: no sound; promised silence
    VT2.a:1, which isn't on a server in the dump

NO SAFE FIX FOUND
VT1.b has no cable
    VT1.b:1  SILENCE: no sound; promised cam1 at 2 ms
The dump has no input named VT1.b
    VT1.b:2  NO SUCH INPUT: no sound; promised silence
VT1.d has no cable
    VT1.d:1  SILENCE: no sound; promised cam1 at 2 ms
The dump has no server named VT2
    VT2.a:1  NO SUCH SERVER: no sound; promised silence

Checked 5 channels: 4 wrong, of which the suggested changes fix 0.
