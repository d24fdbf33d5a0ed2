server,input,channel,sound,side,delay_ms
VT,a,1,cam1,left,40
VT,a,2,cam1,right,40
VT,a,3,crowd,mono,40
VT,b,1,cam2,left,40
VT,b,2,cam2,right,40
VT,b,3,crowd,mono,40
