server,input,channel,sound,side,delay_ms,tolerance_ms
VT1,b,1,cam1,mono,2,0
VT1,b,2,silence,,,
VT1,d,1,cam1,mono,2,0
VT1,d,2,silence,,,
VT2,a,1,silence,,,
