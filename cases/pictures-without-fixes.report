PATHS
VT.a:picture  NO PICTURE: no picture; promised cam1
    VT.a:picture <- E1.out:picture, which carries no picture
VT.a:1  NOT TIMED: crowd at 40 ms; promised crowd with the picture
    VT.a:1 <- E1.out:1 (+40 ms) <- E1.desk:1 <- DESK.out:1
VT.a:2  ok: no sound
    VT.a:2 <- E1.out:2, which is switched off
VT.b:picture  WRONG PICTURE: cam1 at 40 ms; promised crowd
    VT.b:picture <- CAM1.out:picture (+40 ms)
VT.c:picture  NO PICTURE: no picture; promised cam1
    VT.c:picture, which has no cable

NO SAFE FIX FOUND
No free routes or shuffles were found to bring the picture cam1 here
    VT.a:picture  NO PICTURE: no picture; promised cam1
    VT.a:1  NOT TIMED: crowd at 40 ms; promised crowd with the picture
No source in the dump has the picture crowd
    VT.b:picture  WRONG PICTURE: cam1 at 40 ms; promised crowd
VT.c has no cable
    VT.c:picture  NO PICTURE: no picture; promised cam1

Checked 5 channels: 4 wrong, of which the suggested changes fix 0.
