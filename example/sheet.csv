server,input,channel,sound,side,delay_ms,tolerance_ms
VT1,a,1,cam1,left,40,0
VT1,a,2,cam1,right,40,0
VT1,a,3,crowd,mono,40,5
VT1,a,4,english,mono,40,5
VT1,a,5,silence,,,
VT2,a,1,cam2,left,3,0
VT2,a,2,cam2,right,3,0
VT2,b,1,crowd,mono,0,5
