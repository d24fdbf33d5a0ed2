server,input,channel,sound,side,delay_ms,tolerance_ms
VT1,b,1,cam1,mono,2,0
