router RTR
server VT
source CAM1
sound CAM1.out:1 camera cam1 left
sound CAM1.out:2 camera cam1 right
shuffler E1
cable CAM1.out to RTR.cam1
cable RTR.to-e1 to E1.in
cable E1.out to RTR.e1
cable RTR.a to VT.a
route RTR.to-e1 from cam1
route RTR.a from cam1
shuffle E1.out:1 from in:2 delay 40
shuffle E1.out:2 from in:1 delay 40
source PITCH
sound PITCH.out:1 crowd crowd mono
cable PITCH.out to E1.pitch
shuffle E1.out:3 from pitch:1 delay 40
