source CAM1
source DESK
picture CAM1.out cam1 delay 40
sound DESK.out:1 crowd crowd mono
shuffler E1
server VT
cable CAM1.out to E1.v
cable DESK.out to E1.desk
cable E1.out to VT.a
cable CAM1.out to VT.b
spare VT.c
shuffle E1.out:1 from desk:1 delay 40
