router R latency 0
source DESK latency 3
source BOOTH latency 1
sound DESK.o:1 crowd crowd left
sound DESK.o:2 crowd crowd right
sound BOOTH.o:1 commentary english mono
sound BOOTH.o:2 commentary welsh mono
cable DESK.o to R.desk
cable BOOTH.o to R.booth
shuffler BED latency 1
cable R.bed-a to BED.a
cable R.bed-b to BED.b
cable BED.o to R.bed
server EVS0
source C0 latency 2
sound C0.o:1 camera cam0 left
sound C0.o:2 camera cam0 right
cable C0.o to R.c0
shuffler E0 latency 1
cable R.e0v to E0.v
cable R.e0b to E0.b
cable E0.o to R.e0
cable R.s0 to EVS0.in0
source C1 latency 2
sound C1.o:1 camera cam1 left
sound C1.o:2 camera cam1 right
cable C1.o to R.c1
shuffler E1 latency 1
cable R.e1v to E1.v
cable R.e1b to E1.b
cable E1.o to R.e1
cable R.s1 to EVS0.in1
source C2 latency 2
sound C2.o:1 camera cam2 left
sound C2.o:2 camera cam2 right
cable C2.o to R.c2
shuffler E2 latency 1
cable R.e2v to E2.v
cable R.e2b to E2.b
cable E2.o to R.e2
cable R.s2 to EVS0.in2
source C3 latency 2
sound C3.o:1 camera cam3 left
sound C3.o:2 camera cam3 right
cable C3.o to R.c3
shuffler E3 latency 1
cable R.e3v to E3.v
cable R.e3b to E3.b
cable E3.o to R.e3
cable R.s3 to EVS0.in3
route R.bed-a from desk
route R.bed-b from booth
shuffle BED.o:1 from a:1 delay 35
shuffle BED.o:2 from a:2 delay 35
shuffle BED.o:3 from b:1 delay 37
shuffle BED.o:4 from b:2 delay 37
route R.e0v from c0
route R.e0b from bed
route R.s0 from e1
shuffle E0.o:1 from v:1 delay 37
shuffle E0.o:2 from v:2 delay 37
shuffle E0.o:3 from b:1
shuffle E0.o:4 from b:2
shuffle E0.o:5 from b:3
shuffle E0.o:6 from b:4
shuffle E0.o:7 off
shuffle E0.o:8 off
route R.e1v from c3
route R.e1b from bed
route R.s1 from e0
shuffle E1.o:1 from v:1 delay 37
shuffle E1.o:2 from v:2 delay 37
shuffle E1.o:3 from b:1
shuffle E1.o:4 from b:2
shuffle E1.o:5 off
shuffle E1.o:6 off
shuffle E1.o:7 off
shuffle E1.o:8 off
route R.e2v from c2
route R.e2b from bed
route R.s2 from e2
shuffle E2.o:1 from v:1 delay 37
shuffle E2.o:2 from v:2 delay 37
shuffle E2.o:3 from b:1
shuffle E2.o:4 from b:2
shuffle E2.o:5 off
shuffle E2.o:6 off
shuffle E2.o:7 off
shuffle E2.o:8 off
route R.e3v from c1
route R.e3b from bed
route R.s3 from e3
shuffle E3.o:1 from v:1 delay 37
shuffle E3.o:2 from v:2 delay 37
shuffle E3.o:3 from b:1
shuffle E3.o:4 from b:2
shuffle E3.o:5 from b:3
shuffle E3.o:6 from b:4
shuffle E3.o:7 off
shuffle E3.o:8 off
