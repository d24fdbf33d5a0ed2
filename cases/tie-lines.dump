source DESK
sound DESK.out:1 crowd crowd mono
router R
router R2
server VT
source CAM1
sound CAM1.out:1 camera cam1 mono
shuffler SH1
source CAM2
sound CAM2.out:1 camera cam2 mono
shuffler SH2
cable CAM1.out to R.cam1
cable R.sh1 to SH1.cam
cable DESK.out to SH1.desk
cable SH1.out to R.mix1
cable R.tie1 to R2.tie1
cable R2.vt1 to VT.in1
cable CAM2.out to R.cam2
cable R.sh2 to SH2.cam
cable DESK.out to SH2.desk
cable SH2.out to R.mix2
cable R.tie2 to R2.tie2
cable R2.vt2 to VT.in2
route R.sh1 from cam1
route R.tie1 from mix1
route R2.vt1 from tie1
shuffle SH1.out:1 from cam:1
shuffle SH1.out:2 from desk:1
route R.sh2 from cam1
route R.tie2 from mix2
route R2.vt2 from tie1
shuffle SH2.out:1 from cam:1
shuffle SH2.out:2 from desk:1
