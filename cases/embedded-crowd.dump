# Each camera's feed has the crowd too. E2 is fed the wrong camera, and has it switched off.
source CAM
router RTR
server VT
sound CAM.c1:1 camera cam1 mono
sound CAM.c1:2 crowd crowd mono
sound CAM.c2:1 camera cam2 mono
sound CAM.c2:2 crowd crowd mono

shuffler E1
cable CAM.c1 to RTR.cam1
cable RTR.to-e1 to E1.cam
cable E1.out to RTR.e1
cable RTR.a to VT.a
route RTR.to-e1 from cam1
route RTR.a from e1
shuffle E1.out:1 from cam:1 delay 40
shuffle E1.out:2 from cam:2 delay 40

shuffler E2
cable CAM.c2 to RTR.cam2
cable RTR.to-e2 to E2.cam
cable E2.out to RTR.e2
cable RTR.b to VT.b
route RTR.to-e2 from cam1
route RTR.b from e2
shuffle E2.out:1 off
shuffle E2.out:2 from cam:2 delay 40
