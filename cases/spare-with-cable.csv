server,input,channel,sound,side,delay_ms,tolerance_ms
VT1,a,4,silence,,,
