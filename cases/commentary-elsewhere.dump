source DESK
sound DESK.out:1 crowd crowd mono
sound DESK.out:2 commentary english mono
router R
shuffler SH
server VT1
server VT2
cable DESK.out to R.desk
cable R.out to VT1.a
cable R.out to SH.in
cable SH.out to VT2.a
route R.out off
shuffle SH.out:1 from in:2
cable DESK.out to VT2.b
