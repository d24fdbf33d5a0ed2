PATHS
VT.a:1  UNWANTED COMMENTARY: welsh at 0 ms; promised silence
    VT.a:1 <- BOOTH.out:1
VT.a:2  UNWANTED COMMENTARY: english at 0 ms; promised welsh at 0 ms
    VT.a:2 <- BOOTH.out:2
VT.b:1  WRONG SOUND: crowd at 0 ms; promised crowd left at 0 ms
    VT.b:1 <- DESK.out:1

NO SAFE FIX FOUND
No setting is on the path
    VT.a:1  UNWANTED COMMENTARY: welsh at 0 ms; promised silence
No free routes or shuffles were found to bring welsh here
    VT.a:2  UNWANTED COMMENTARY: english at 0 ms; promised welsh at 0 ms
No source in the dump has crowd left
    VT.b:1  WRONG SOUND: crowd at 0 ms; promised crowd left at 0 ms

Checked 3 channels: 3 wrong, of which the suggested changes fix 0.
