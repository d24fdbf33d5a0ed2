source DESK
sound DESK.out:1 crowd crowd mono
router R
server VT
cable DESK.out to R.desk
cable R.vt to VT.a
