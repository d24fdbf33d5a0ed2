server,input,channel,sound,side,delay_ms,tolerance_ms
VT,a,1,crowd,,1,
VT,a,2,silence,,,
