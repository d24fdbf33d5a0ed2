PATHS
V.i1:2  ok: cam1 right at 42 ms
    V.i1:2 <- R.to-v1:2 <- R.in-e1:2 <- E1.out:2 (+40 ms) <- E1.in-cam:2 <- R.to-e1:2 <- R.in-cam1:2 <- S.cam1:2 (+2 ms)
V.i2:2  ok: cam2 right at 42 ms
    V.i2:2 <- R.to-v2:2 <- R.in-e2:2 <- E2.out:2 (+40 ms) <- E2.in-cam:2 <- R.to-e2:2 <- R.in-cam2:2 <- S.cam2:2 (+2 ms)
V.i2:1  ok: cam2 left at 42 ms
    V.i2:1 <- R.to-v2:1 <- R.in-e2:1 <- E2.out:1 (+40 ms) <- E2.in-cam:1 <- R.to-e2:1 <- R.in-cam2:1 <- S.cam2:1 (+2 ms)
V.i1:4  SWAPPED SIDES: crowd left at 42 ms; promised crowd right at 42 ms
    V.i1:4 <- R.to-v1:4 <- R.in-e1:4 <- E1.out:4 (+40 ms) <- E1.in-bed:2 <- BED.out:2 <- BED.in:1 <- S.desk:1 (+2 ms)
V.i2:3  SWAPPED SIDES: crowd right at 42 ms; promised crowd left at 42 ms
    V.i2:3 <- R.to-v2:3 <- R.in-e2:3 <- E2.out:3 (+40 ms) <- E2.in-bed:1 <- BED.out:1 <- BED.in:2 <- S.desk:2 (+2 ms)
V.i1:3  SWAPPED SIDES: crowd right at 42 ms; promised crowd left at 42 ms
    V.i1:3 <- R.to-v1:3 <- R.in-e1:3 <- E1.out:3 (+40 ms) <- E1.in-bed:1 <- BED.out:1 <- BED.in:2 <- S.desk:2 (+2 ms)
V.i3:1  ok: cam3 left at 42 ms
    V.i3:1 <- R.to-v3:1 <- R.in-e3:1 <- E3.out:1 (+40 ms) <- E3.in-cam:1 <- R.to-e3:1 <- R.in-cam3:1 <- S.cam3:1 (+2 ms)
V.i2:5  ok: no sound
    V.i2:5 <- R.to-v2:5 <- R.in-e2:5 <- E2.out:5, which is switched off
V.i2:4  SWAPPED SIDES: crowd left at 42 ms; promised crowd right at 42 ms
    V.i2:4 <- R.to-v2:4 <- R.in-e2:4 <- E2.out:4 (+40 ms) <- E2.in-bed:2 <- BED.out:2 <- BED.in:1 <- S.desk:1 (+2 ms)
V.i3:5  ok: no sound
    V.i3:5 <- R.to-v3:5 <- R.in-e3:5 <- E3.out:5, which is switched off
V.i3:3  SWAPPED SIDES: crowd right at 42 ms; promised crowd left at 42 ms
    V.i3:3 <- R.to-v3:3 <- R.in-e3:3 <- E3.out:3 (+40 ms) <- E3.in-bed:1 <- BED.out:1 <- BED.in:2 <- S.desk:2 (+2 ms)
V.i1:1  ok: cam1 left at 42 ms
    V.i1:1 <- R.to-v1:1 <- R.in-e1:1 <- E1.out:1 (+40 ms) <- E1.in-cam:1 <- R.to-e1:1 <- R.in-cam1:1 <- S.cam1:1 (+2 ms)
V.i3:4  SWAPPED SIDES: crowd left at 42 ms; promised crowd right at 42 ms
    V.i3:4 <- R.to-v3:4 <- R.in-e3:4 <- E3.out:4 (+40 ms) <- E3.in-bed:2 <- BED.out:2 <- BED.in:1 <- S.desk:1 (+2 ms)
V.i3:2  ok: cam3 right at 42 ms
    V.i3:2 <- R.to-v3:2 <- R.in-e3:2 <- E3.out:2 (+40 ms) <- E3.in-cam:2 <- R.to-e3:2 <- R.in-cam3:2 <- S.cam3:2 (+2 ms)
V.i1:5  UNWANTED COMMENTARY: english at 82 ms; promised silence
    V.i1:5 <- R.to-v1:5 <- R.in-e1:5 <- E1.out:5 (+80 ms) <- E1.in-bed:3 <- BED.out:3 <- BED.in:3 <- S.desk:3 (+2 ms)

SUGGESTED CHANGES
1. shuffle BED.out:2 (dump line 34)
    now:     shuffle BED.out:2 from in:1
    make it: shuffle BED.out:2 from in:2
    V.i1:4  SWAPPED SIDES: crowd left at 42 ms; promised crowd right at 42 ms
    V.i2:4  SWAPPED SIDES: crowd left at 42 ms; promised crowd right at 42 ms
    V.i3:4  SWAPPED SIDES: crowd left at 42 ms; promised crowd right at 42 ms
2. shuffle BED.out:1 (dump line 33)
    now:     shuffle BED.out:1 from in:2
    make it: shuffle BED.out:1 from in:1
    V.i2:3  SWAPPED SIDES: crowd right at 42 ms; promised crowd left at 42 ms
    V.i1:3  SWAPPED SIDES: crowd right at 42 ms; promised crowd left at 42 ms
    V.i3:3  SWAPPED SIDES: crowd right at 42 ms; promised crowd left at 42 ms
3. shuffle E1.out:5 (dump line 56)
    now:     shuffle E1.out:5 from in-bed:3 delay 80
    make it: shuffle E1.out:5 off
    V.i1:5  UNWANTED COMMENTARY: english at 82 ms; promised silence

Checked 15 channels: 7 wrong, of which the suggested changes fix 7.
