source DESK
sound DESK.out:1 crowd crowd mono
router R
shuffler SH
server VT1
server VT2
cable DESK.out to R.desk
cable R.out to SH.in
cable SH.out to VT1.a
cable SH.out to VT2.a delay 100
route R.out off
shuffle SH.out:1 from in:1 delay 40
