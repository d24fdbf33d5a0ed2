source DESK
sound DESK.out:1 crowd crowd mono
shuffler SH
server VT
cable DESK.out to SH.in
cable SH.out to VT.a
cable SH.out to VT.b
shuffle SH.out:1 from in:1 delay 50
