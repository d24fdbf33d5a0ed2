server,input,channel,sound,side,delay_ms,tolerance_ms
EVS0,in0,1,cam0,left,40,2
EVS0,in0,2,cam0,right,40,2
EVS0,in0,3,crowd,left,40,2
EVS0,in0,4,crowd,right,40,2
EVS0,in0,5,english,mono,40,2
EVS0,in0,6,welsh,mono,40,2
EVS0,in0,7,silence,,,
EVS0,in0,8,silence,,,
EVS0,in1,1,cam1,left,40,2
EVS0,in1,2,cam1,right,40,2
EVS0,in1,3,crowd,left,40,2
EVS0,in1,4,crowd,right,40,2
EVS0,in1,5,silence,,,
EVS0,in1,6,silence,,,
EVS0,in1,7,silence,,,
EVS0,in1,8,silence,,,
EVS0,in2,1,cam2,left,40,2
EVS0,in2,2,cam2,right,40,2
EVS0,in2,3,crowd,left,40,2
EVS0,in2,4,crowd,right,40,2
EVS0,in2,5,silence,,,
EVS0,in2,6,silence,,,
EVS0,in2,7,silence,,,
EVS0,in2,8,silence,,,
EVS0,in3,1,cam3,left,40,2
EVS0,in3,2,cam3,right,40,2
EVS0,in3,3,crowd,left,40,2
EVS0,in3,4,crowd,right,40,2
EVS0,in3,5,english,mono,40,2
EVS0,in3,6,welsh,mono,40,2
EVS0,in3,7,silence,,,
EVS0,in3,8,silence,,,
