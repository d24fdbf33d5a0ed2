Notes;Server;Input;Channel;Sound;Side;Delay_ms;Tolerance_ms
"wide; high";VT;a;1;cam1;left;40;2
;;;;;;;
;VT;a;2;silence;;;
