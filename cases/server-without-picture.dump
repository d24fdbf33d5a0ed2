source CAM1
source CAM2
source DESK latency 3
picture CAM1.out cam1 delay 40
picture CAM2.out cam2 delay 40
sound DESK.out:1 crowd crowd left
sound DESK.out:2 crowd crowd right
router R
shuffler BED
shuffler E1
shuffler E2
server VT1
server VT10
cable CAM1.out to R.cam1
cable CAM2.out to R.cam2
cable DESK.out to BED.in
cable BED.out to E1.bed
cable BED.out to E2.bed
cable R.e1 to E1.v
cable R.e2 to E2.v
cable E1.out to VT1.a
cable E2.out to VT10.a
pass E1.out from v
pass E2.out from v
route R.e1 from cam2
route R.e2 off
shuffle BED.out:1 from in:1
shuffle BED.out:2 from in:2
shuffle E1.out:1 from bed:1 delay 37
shuffle E1.out:2 from bed:2 delay 37
shuffle E2.out:1 from bed:1 delay 37
shuffle E2.out:2 from bed:2
