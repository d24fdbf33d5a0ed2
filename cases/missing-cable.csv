server,input,channel,sound,side,delay_ms
VT,a,1,cam1,,0
VT,a,2,crowd,,0
