server,input,channel,sound,side,delay_ms,tolerance_ms
VT,a,1,cam1,left,40,0
VT,a,2,cam1,right,40,0
VT,a,3,crowd,mono,40,0
