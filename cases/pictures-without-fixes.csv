server,input,channel,sound,side,delay_ms,tolerance_ms
VT,a,picture,cam1,,,
VT,a,1,crowd,,picture,2
VT,a,2,silence,,,
VT,b,picture,crowd,,,
VT,c,picture,cam1,,,
