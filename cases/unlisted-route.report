PATHS
VT.a:1  SILENCE: no sound; promised crowd at 0 ms
    VT.a:1 <- R.vt:1, which is switched off

SUGGESTED CHANGES
1. route R.vt (not in the dump)
    now:     route R.vt off
    make it: route R.vt from desk
    VT.a:1  SILENCE: no sound; promised crowd at 0 ms

Checked 1 channel: 1 wrong, of which the suggested changes fix 1.
