server,input,channel,sound,side,delay_ms,tolerance_ms
VT,a,1,crowd,,40,5
VT,b,1,crowd,,50,5
