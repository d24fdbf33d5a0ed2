source DESK
sound DESK.out:1 crowd crowd mono
router R latency 1
server VT
cable DESK.out to R.desk
cable R.vt to VT.a
cable R.vt to R.back
route R.vt from back
