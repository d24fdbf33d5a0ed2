server,input,channel,sound,side,delay_ms
VT,a,1,cam1,mono,40
VT,a,2,crowd,mono,40
VT,b,1,cam2,mono,40
VT,b,2,crowd,mono,40
