router RTR
server VT
source CAM1
sound CAM1.out:1 camera cam1 left
sound CAM1.out:2 camera cam1 right
shuffler E1
cable CAM1.out to RTR.cam1
cable RTR.to-e1 to E1.in
cable E1.out to RTR.e1
cable RTR.a to VT.a
route RTR.to-e1 from cam1
route RTR.a from e2
shuffle E1.out:1 from in:1 delay 40
shuffle E1.out:2 from in:2 delay 40
source CAM2
sound CAM2.out:1 camera cam2 left
sound CAM2.out:2 camera cam2 right
shuffler E2
cable CAM2.out to RTR.cam2
cable RTR.to-e2 to E2.in
cable E2.out to RTR.e2
cable RTR.b to VT.b
route RTR.to-e2 from cam2
route RTR.b from e3
shuffle E2.out:1 from in:1 delay 40
shuffle E2.out:2 from in:2 delay 40
source CAM3
sound CAM3.out:1 camera cam3 left
sound CAM3.out:2 camera cam3 right
shuffler E3
cable CAM3.out to RTR.cam3
cable RTR.to-e3 to E3.in
cable E3.out to RTR.e3
cable RTR.c to VT.c
route RTR.to-e3 from cam3
route RTR.c from e1
shuffle E3.out:1 from in:1 delay 40
shuffle E3.out:2 from in:2 delay 40
