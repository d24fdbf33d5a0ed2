PATHS
EVS0.in0:1  WRONG SOUND: cam3 left at 40 ms; promised cam0 left at 40 +/- 2 ms
    EVS0.in0:1 <- R.s0:1 <- R.e1:1 <- E1.o:1 (+38 ms) <- E1.v:1 <- R.e1v:1 <- R.c3:1 <- C3.o:1 (+2 ms)
EVS0.in0:2  WRONG SOUND: cam3 right at 40 ms; promised cam0 right at 40 +/- 2 ms
    EVS0.in0:2 <- R.s0:2 <- R.e1:2 <- E1.o:2 (+38 ms) <- E1.v:2 <- R.e1v:2 <- R.c3:2 <- C3.o:2 (+2 ms)
EVS0.in0:3  ok: crowd left at 40 ms
    EVS0.in0:3 <- R.s0:3 <- R.e1:3 <- E1.o:3 (+1 ms) <- E1.b:1 <- R.e1b:1 <- R.bed:1 <- BED.o:1 (+36 ms) <- BED.a:1 <- R.bed-a:1 <- R.desk:1 <- DESK.o:1 (+3 ms)
EVS0.in0:4  ok: crowd right at 40 ms
    EVS0.in0:4 <- R.s0:4 <- R.e1:4 <- E1.o:4 (+1 ms) <- E1.b:2 <- R.e1b:2 <- R.bed:2 <- BED.o:2 (+36 ms) <- BED.a:2 <- R.bed-a:2 <- R.desk:2 <- DESK.o:2 (+3 ms)
EVS0.in0:5  SILENCE: no sound; promised english at 40 +/- 2 ms
    EVS0.in0:5 <- R.s0:5 <- R.e1:5 <- E1.o:5, which is switched off
EVS0.in0:6  SILENCE: no sound; promised welsh at 40 +/- 2 ms
    EVS0.in0:6 <- R.s0:6 <- R.e1:6 <- E1.o:6, which is switched off
EVS0.in0:7  ok: no sound
    EVS0.in0:7 <- R.s0:7 <- R.e1:7 <- E1.o:7, which is switched off
EVS0.in0:8  ok: no sound
    EVS0.in0:8 <- R.s0:8 <- R.e1:8 <- E1.o:8, which is switched off
EVS0.in1:1  WRONG SOUND: cam0 left at 40 ms; promised cam1 left at 40 +/- 2 ms
    EVS0.in1:1 <- R.s1:1 <- R.e0:1 <- E0.o:1 (+38 ms) <- E0.v:1 <- R.e0v:1 <- R.c0:1 <- C0.o:1 (+2 ms)
EVS0.in1:2  WRONG SOUND: cam0 right at 40 ms; promised cam1 right at 40 +/- 2 ms
    EVS0.in1:2 <- R.s1:2 <- R.e0:2 <- E0.o:2 (+38 ms) <- E0.v:2 <- R.e0v:2 <- R.c0:2 <- C0.o:2 (+2 ms)
EVS0.in1:3  ok: crowd left at 40 ms
    EVS0.in1:3 <- R.s1:3 <- R.e0:3 <- E0.o:3 (+1 ms) <- E0.b:1 <- R.e0b:1 <- R.bed:1 <- BED.o:1 (+36 ms) <- BED.a:1 <- R.bed-a:1 <- R.desk:1 <- DESK.o:1 (+3 ms)
EVS0.in1:4  ok: crowd right at 40 ms
    EVS0.in1:4 <- R.s1:4 <- R.e0:4 <- E0.o:4 (+1 ms) <- E0.b:2 <- R.e0b:2 <- R.bed:2 <- BED.o:2 (+36 ms) <- BED.a:2 <- R.bed-a:2 <- R.desk:2 <- DESK.o:2 (+3 ms)
EVS0.in1:5  UNWANTED COMMENTARY: english at 40 ms; promised silence
    EVS0.in1:5 <- R.s1:5 <- R.e0:5 <- E0.o:5 (+1 ms) <- E0.b:3 <- R.e0b:3 <- R.bed:3 <- BED.o:3 (+38 ms) <- BED.b:1 <- R.bed-b:1 <- R.booth:1 <- BOOTH.o:1 (+1 ms)
EVS0.in1:6  UNWANTED COMMENTARY: welsh at 40 ms; promised silence
    EVS0.in1:6 <- R.s1:6 <- R.e0:6 <- E0.o:6 (+1 ms) <- E0.b:4 <- R.e0b:4 <- R.bed:4 <- BED.o:4 (+38 ms) <- BED.b:2 <- R.bed-b:2 <- R.booth:2 <- BOOTH.o:2 (+1 ms)
EVS0.in1:7  ok: no sound
    EVS0.in1:7 <- R.s1:7 <- R.e0:7 <- E0.o:7, which is switched off
EVS0.in1:8  ok: no sound
    EVS0.in1:8 <- R.s1:8 <- R.e0:8 <- E0.o:8, which is switched off
EVS0.in2:1  ok: cam2 left at 40 ms
    EVS0.in2:1 <- R.s2:1 <- R.e2:1 <- E2.o:1 (+38 ms) <- E2.v:1 <- R.e2v:1 <- R.c2:1 <- C2.o:1 (+2 ms)
EVS0.in2:2  ok: cam2 right at 40 ms
    EVS0.in2:2 <- R.s2:2 <- R.e2:2 <- E2.o:2 (+38 ms) <- E2.v:2 <- R.e2v:2 <- R.c2:2 <- C2.o:2 (+2 ms)
EVS0.in2:3  ok: crowd left at 40 ms
    EVS0.in2:3 <- R.s2:3 <- R.e2:3 <- E2.o:3 (+1 ms) <- E2.b:1 <- R.e2b:1 <- R.bed:1 <- BED.o:1 (+36 ms) <- BED.a:1 <- R.bed-a:1 <- R.desk:1 <- DESK.o:1 (+3 ms)
EVS0.in2:4  ok: crowd right at 40 ms
    EVS0.in2:4 <- R.s2:4 <- R.e2:4 <- E2.o:4 (+1 ms) <- E2.b:2 <- R.e2b:2 <- R.bed:2 <- BED.o:2 (+36 ms) <- BED.a:2 <- R.bed-a:2 <- R.desk:2 <- DESK.o:2 (+3 ms)
EVS0.in2:5  ok: no sound
    EVS0.in2:5 <- R.s2:5 <- R.e2:5 <- E2.o:5, which is switched off
EVS0.in2:6  ok: no sound
    EVS0.in2:6 <- R.s2:6 <- R.e2:6 <- E2.o:6, which is switched off
EVS0.in2:7  ok: no sound
    EVS0.in2:7 <- R.s2:7 <- R.e2:7 <- E2.o:7, which is switched off
EVS0.in2:8  ok: no sound
    EVS0.in2:8 <- R.s2:8 <- R.e2:8 <- E2.o:8, which is switched off
EVS0.in3:1  WRONG SOUND: cam1 left at 40 ms; promised cam3 left at 40 +/- 2 ms
    EVS0.in3:1 <- R.s3:1 <- R.e3:1 <- E3.o:1 (+38 ms) <- E3.v:1 <- R.e3v:1 <- R.c1:1 <- C1.o:1 (+2 ms)
EVS0.in3:2  WRONG SOUND: cam1 right at 40 ms; promised cam3 right at 40 +/- 2 ms
    EVS0.in3:2 <- R.s3:2 <- R.e3:2 <- E3.o:2 (+38 ms) <- E3.v:2 <- R.e3v:2 <- R.c1:2 <- C1.o:2 (+2 ms)
EVS0.in3:3  ok: crowd left at 40 ms
    EVS0.in3:3 <- R.s3:3 <- R.e3:3 <- E3.o:3 (+1 ms) <- E3.b:1 <- R.e3b:1 <- R.bed:1 <- BED.o:1 (+36 ms) <- BED.a:1 <- R.bed-a:1 <- R.desk:1 <- DESK.o:1 (+3 ms)
EVS0.in3:4  ok: crowd right at 40 ms
    EVS0.in3:4 <- R.s3:4 <- R.e3:4 <- E3.o:4 (+1 ms) <- E3.b:2 <- R.e3b:2 <- R.bed:2 <- BED.o:2 (+36 ms) <- BED.a:2 <- R.bed-a:2 <- R.desk:2 <- DESK.o:2 (+3 ms)
EVS0.in3:5  ok: english at 40 ms
    EVS0.in3:5 <- R.s3:5 <- R.e3:5 <- E3.o:5 (+1 ms) <- E3.b:3 <- R.e3b:3 <- R.bed:3 <- BED.o:3 (+38 ms) <- BED.b:1 <- R.bed-b:1 <- R.booth:1 <- BOOTH.o:1 (+1 ms)
EVS0.in3:6  ok: welsh at 40 ms
    EVS0.in3:6 <- R.s3:6 <- R.e3:6 <- E3.o:6 (+1 ms) <- E3.b:4 <- R.e3b:4 <- R.bed:4 <- BED.o:4 (+38 ms) <- BED.b:2 <- R.bed-b:2 <- R.booth:2 <- BOOTH.o:2 (+1 ms)
EVS0.in3:7  ok: no sound
    EVS0.in3:7 <- R.s3:7 <- R.e3:7 <- E3.o:7, which is switched off
EVS0.in3:8  ok: no sound
    EVS0.in3:8 <- R.s3:8 <- R.e3:8 <- E3.o:8, which is switched off

SUGGESTED CHANGES
1. route R.s0 (dump line 59)
    now:     route R.s0 from e1
    make it: route R.s0 from e0
    EVS0.in0:1  WRONG SOUND: cam3 left at 40 ms; promised cam0 left at 40 +/- 2 ms
    EVS0.in0:2  WRONG SOUND: cam3 right at 40 ms; promised cam0 right at 40 +/- 2 ms
    EVS0.in0:5  SILENCE: no sound; promised english at 40 +/- 2 ms
    EVS0.in0:6  SILENCE: no sound; promised welsh at 40 +/- 2 ms
2. route R.s1 (dump line 70)
    now:     route R.s1 from e0
    make it: route R.s1 from e1
    EVS0.in1:1  WRONG SOUND: cam0 left at 40 ms; promised cam1 left at 40 +/- 2 ms
        also needs change 3
    EVS0.in1:2  WRONG SOUND: cam0 right at 40 ms; promised cam1 right at 40 +/- 2 ms
        also needs change 3
    EVS0.in1:5  UNWANTED COMMENTARY: english at 40 ms; promised silence
    EVS0.in1:6  UNWANTED COMMENTARY: welsh at 40 ms; promised silence
3. route R.e1v (dump line 68)
    now:     route R.e1v from c3
    make it: route R.e1v from c1
    EVS0.in1:1  WRONG SOUND: cam0 left at 40 ms; promised cam1 left at 40 +/- 2 ms
        also needs change 2
    EVS0.in1:2  WRONG SOUND: cam0 right at 40 ms; promised cam1 right at 40 +/- 2 ms
        also needs change 2
4. route R.e3v (dump line 90)
    now:     route R.e3v from c1
    make it: route R.e3v from c3
    EVS0.in3:1  WRONG SOUND: cam1 left at 40 ms; promised cam3 left at 40 +/- 2 ms
    EVS0.in3:2  WRONG SOUND: cam1 right at 40 ms; promised cam3 right at 40 +/- 2 ms

Checked 32 channels: 10 wrong, of which the suggested changes fix 10.
