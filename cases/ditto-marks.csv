server,input,channel,sound,side,delay_ms,notes
VT1,a,2,english,,0,ask the desk
VT1,a,1,crowd,,0,"
VT2,a,1,silence,,,"
