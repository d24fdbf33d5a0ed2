PATHS
VT1.a:1  ok: crowd at 0 ms
    VT1.a:1 <- R.out:1 <- R.desk:1 <- DESK.out:1
VT1.a:2  ok: english at 0 ms
    VT1.a:2 <- R.out:2 <- R.desk:2 <- DESK.out:2

Checked 2 channels: all correct.
