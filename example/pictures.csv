server,input,channel,sound,side,delay_ms,tolerance_ms
VT,a,picture,goal,,,
VT,a,1,crowd,mono,picture,2
