PATHS
VT.a:picture  WRONG PICTURE: wide at 40 ms; promised goal
    VT.a:picture <- SH.out:picture <- SH.cam:picture <- RTR.sh:picture <- RTR.wide:picture <- WIDE.out:picture (+40 ms)
VT.a:1  NOT TIMED: crowd at 40 ms; promised crowd with the picture
    VT.a:1 <- SH.out:1 (+40 ms) <- SH.pitch:1 <- PITCH.out:1

SUGGESTED CHANGES
1. route RTR.sh (dump line 13)
    now:     route RTR.sh from wide
    make it: route RTR.sh from goal
    VT.a:picture  WRONG PICTURE: wide at 40 ms; promised goal
    VT.a:1  NOT TIMED: crowd at 40 ms; promised crowd with the picture
        also needs change 2
2. shuffle SH.out:1 (dump line 19)
    now:     shuffle SH.out:1 from pitch:1 delay 40
    make it: shuffle SH.out:1 from pitch:1 delay 80
    VT.a:1  NOT TIMED: crowd at 40 ms; promised crowd with the picture
        also needs change 1

Checked 2 channels: 2 wrong, of which the suggested changes fix 2.
