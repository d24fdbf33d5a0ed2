server,input,channel,sound,side,delay_ms,tolerance_ms
VT,a,1,cam1,left,40,0
VT,a,2,cam1,right,40,0
VT,b,1,cam2,left,40,0
VT,b,2,cam2,right,40,0
