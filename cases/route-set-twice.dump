router R
server VT
cable R.vt to VT.a
route R.vt off
route R.vt from desk
