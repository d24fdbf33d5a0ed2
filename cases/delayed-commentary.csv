server,input,channel,sound,side,delay_ms,tolerance_ms
V,i1,2,cam1,right,42,0
V,i2,2,cam2,right,42,0
V,i2,1,cam2,left,42,0
V,i1,4,crowd,right,42,0
V,i2,3,crowd,left,42,0
V,i1,3,crowd,left,42,0
V,i3,1,cam3,left,42,0
V,i2,5,silence,,0,0
V,i2,4,crowd,right,42,0
V,i3,5,silence,,0,0
V,i3,3,crowd,left,42,0
V,i1,1,cam1,left,42,0
V,i3,4,crowd,right,42,0
V,i3,2,cam3,right,42,0
V,i1,5,silence,,0,0
