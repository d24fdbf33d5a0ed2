source BOOTH
sound BOOTH.out:1 commentary welsh mono
sound BOOTH.out:2 commentary english mono
source DESK
sound DESK.out:1 crowd crowd mono
server VT
cable BOOTH.out to VT.a
cable DESK.out to VT.b
