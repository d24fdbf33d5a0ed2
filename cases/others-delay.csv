server,input,channel,sound,side,delay_ms
VT1,a,1,crowd,,80
VT2,a,1,crowd,,40
