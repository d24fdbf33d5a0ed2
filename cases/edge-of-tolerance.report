PATHS
VT.a:1  OUT OF STEP: crowd at 50 ms; promised crowd at 40 +/- 5 ms
    VT.a:1 <- SH.out:1 (+50 ms) <- SH.in:1 <- DESK.out:1
VT.b:1  ok: crowd at 50 ms
    VT.b:1 <- SH.out:1 (+50 ms) <- SH.in:1 <- DESK.out:1

SUGGESTED CHANGES
1. shuffle SH.out:1 (dump line 8)
    now:     shuffle SH.out:1 from in:1 delay 50
    make it: shuffle SH.out:1 from in:1 delay 45
    VT.a:1  OUT OF STEP: crowd at 50 ms; promised crowd at 40 +/- 5 ms

Checked 2 channels: 1 wrong, of which the suggested changes fix 1.
