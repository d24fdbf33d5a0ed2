PATHS
VT1.a:1  SILENCE: no sound; promised crowd at 0 ms
    VT1.a:1 <- R.out:1, which is switched off

SUGGESTED CHANGES
1. route R.out (dump line 12)
    now:     route R.out off
    make it: route R.out from desk
    VT1.a:1  SILENCE: no sound; promised crowd at 0 ms

COMMENTARY ON OTHER SERVERS
VT2.a:1  after the changes, UNWANTED COMMENTARY: english at 0 ms; promised crowd at 0 ms

Checked 1 channel on VT1: 1 wrong, of which the suggested changes fix 1.
