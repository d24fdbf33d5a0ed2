source CAM1
sound CAM1.out:1 camera cam1 mono
picture CAM1.out cam1
source DESK
sound DESK.out:1 crowd crowd mono
router R
shuffler SH
server VT
cable CAM1.out to R.cam1
cable R.sh to SH.cam
cable DESK.out to SH.desk
cable R.vt to VT.a
route R.sh from cam1
route R.vt from mix
pass SH.out from cam
shuffle SH.out:1 from cam:1
shuffle SH.out:2 from desk:1
