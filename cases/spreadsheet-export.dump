source CAM latency 2
sound CAM.out:1 camera cam1 left
server VT
cable CAM.out to VT.a delay 36
