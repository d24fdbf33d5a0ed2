server,input,channel,sound,side,delay_ms,tolerance_ms
VT1,a,1,cam1,,0,
VT1,a,2,crowd,,0,
VT2,a,1,cam2,,0,
VT2,a,2,crowd,,0,
