source CAM1 latency 2
source CAM2 latency 2
source DESK
picture CAM1.out cam1 delay 37
picture CAM2.out cam2 delay 37
sound CAM1.out:1 camera cam1 mono
sound DESK.out:1 crowd crowd left
sound DESK.out:2 crowd crowd right
router R
shuffler E1 latency 1
shuffler E2 latency 1
server VT
cable CAM1.out to R.cam1
cable CAM2.out to R.cam2
cable R.to-e1 to E1.v
cable R.to-e2 to E2.v
cable DESK.out to E1.desk
cable DESK.out to E2.desk
cable E1.out to R.e1
cable E2.out to R.e2
cable R.a to VT.a
cable R.b to VT.b delay 1
pass E1.out from v
pass E2.out from v
route R.to-e1 from cam1
route R.to-e2 from sync
route R.a from e1
route R.b from e2
shuffle E1.out:1 from desk:1 delay 39
shuffle E1.out:2 from desk:2 delay 39
shuffle E1.out:3 from v:1 delay 37
shuffle E2.out:1 from desk:1 delay 39
shuffle E2.out:2 from desk:2 delay 39
shuffler SYNC
cable CAM2.out to SYNC.in
cable SYNC.out to R.sync
pass SYNC.out from in delay 40
