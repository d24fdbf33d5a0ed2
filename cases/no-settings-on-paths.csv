server,input,channel,sound,side,delay_ms,tolerance_ms
VT,a,1,silence,,,
VT,a,2,welsh,,0,
VT,b,1,crowd,left,0,
