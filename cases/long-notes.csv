server,input,channel,sound,side,delay_ms,notes
VT1,a,1,crowd,,0,"check 1, 2, 3,
4, 5, and 6"
VT1,a,2,english,,0,"check 1, 2, 3, 4, 5, 6, and 7"
