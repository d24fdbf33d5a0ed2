server,input,channel,sound,side,delay_ms,tolerance_ms
VT1,a,picture,cam1,,,
VT10,a,picture,cam2,,,
VT1,a,1,crowd,left,picture,2
VT1,a,2,crowd,right,picture,2
VT10,a,1,crowd,left,picture,2
VT10,a,2,crowd,right,picture,2
