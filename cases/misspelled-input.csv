server,input,channel,sound,side,delay_ms,tolerance_ms
VT1,a,1,cam1,mono,2,0
VT1,A,3,silence,,,
VT1,A,4,silence,,,
