server,input,channel,sound,side,delay_ms,tolerance_ms
VT,a,picture,cam1,,,
VT,a,1,crowd,left,picture,2
VT,b,picture,cam2,,,
VT,b,1,crowd,left,41,2
