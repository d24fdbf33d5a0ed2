source CAM1 latency 2
sound CAM1.out:1 camera cam1 mono
sound CAM1.out:4 commentary english mono
server VT1
cable CAM1.out to VT1.a
cable CAM1.out to VT1.b#1 delay 40
