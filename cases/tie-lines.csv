server,input,channel,sound,side,delay_ms
VT,in1,1,cam1,,0
VT,in1,2,crowd,,0
VT,in2,1,cam2,,0
VT,in2,2,crowd,,0
