# Two cameras, the crowd and the commentary box.
source CAM1 latency 2
source CAM2 latency 2
source PITCH
source BOOTH
sound CAM1.out:1 camera cam1 left
sound CAM1.out:2 camera cam1 right
sound CAM2.out:1 camera cam2 left
sound CAM2.out:2 camera cam2 right
sound PITCH.out:1 crowd crowd mono
sound BOOTH.out:1 commentary english mono

router RTR
cable CAM1.out to RTR.cam1
cable CAM2.out to RTR.cam2
cable RTR.sh to SH.cam
cable RTR.vt2 to VT2.a delay 1
route RTR.sh from cam1
route RTR.vt2 from cam1

shuffler SH latency 1
cable PITCH.out to SH.pitch
cable BOOTH.out to SH.booth
cable SH.out to VT1.a
shuffle SH.out:1 from cam:2 delay 37
shuffle SH.out:2 from cam:1 delay 37
shuffle SH.out:3 from booth:1 delay 39
shuffle SH.out:4 from booth:1 delay 79

server VT1
server VT2
