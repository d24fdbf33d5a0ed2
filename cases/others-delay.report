PATHS
VT2.a:1  SILENCE: no sound; promised crowd at 40 ms
    VT2.a:1 <- SH.out:1 (+40 ms) <- SH.in:1 <- R.out:1, which is switched off

SUGGESTED CHANGES
1. route R.out (dump line 11)
    now:     route R.out off
    make it: route R.out from desk
    VT2.a:1  SILENCE: no sound; promised crowd at 40 ms

Checked 1 channel on VT2: 1 wrong, of which the suggested changes fix 1.
