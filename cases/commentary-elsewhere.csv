server,input,channel,sound,side,delay_ms
VT1,a,1,crowd,,0
VT2,a,1,crowd,,0
VT2,b,2,silence,,
