server,input,channel,sound,side,delay_ms,tolerance_ms
VT,a,1,crowd,left,0,0
VT,a,2,crowd,right,0,0
VT,b,1,crowd,left,0,0
VT,b,2,crowd,right,0,0
VT,c,1,crowd,left,0,0
VT,c,2,crowd,right,0,0
VT,c,3,english,mono,0,0
