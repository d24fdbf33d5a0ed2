server,input,channel,sound,side,delay_ms
VT,a,picture,cam1,,
VT,a,2,crowd,,0
