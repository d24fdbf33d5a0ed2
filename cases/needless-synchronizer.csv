server,input,channel,sound,side,delay_ms,tolerance_ms
VT,a,picture,cam1,,,
VT,a,1,crowd,left,picture,2
VT,a,2,crowd,right,picture,2
VT,a,3,cam1,,picture,
VT,b,picture,cam2,,,
VT,b,1,crowd,left,picture,2
VT,b,2,crowd,right,picture,2
