source DESK
sound DESK.out:1 crowd crowd mono
source CAM1
sound CAM1.out:1 camera cam1 mono
source CAM2
sound CAM2.out:1 camera cam2 mono
router R
shuffler SH1
shuffler SH2
server VT1
server VT2
cable CAM1.out to SH1.cam
cable DESK.out to SH1.desk
cable SH1.out to R.mix1
cable CAM2.out to SH2.cam
cable DESK.out to SH2.desk
cable SH2.out to R.mix2
cable R.vt1 to VT1.a
cable R.vt2 to VT2.a
route R.vt1 from mix1
route R.vt2 from mix1
shuffle SH1.out:1 from cam:1
shuffle SH1.out:2 from desk:1
shuffle SH2.out:1 from cam:1
shuffle SH2.out:2 off
