PATHS
VT3.a:1  NO SUCH SERVER: no sound; promised crowd left at 40 +/- 2 ms
    VT3.a:1, which isn't on a server in the dump

NO SAFE FIX FOUND
The dump has no server named VT3
    VT3.a:1  NO SUCH SERVER: no sound; promised crowd left at 40 +/- 2 ms

Checked 1 channel on VT3: 1 wrong, of which the suggested changes fix 0.
