source DESK
source BOOTH
sound DESK.out:1 crowd crowd left
sound DESK.out:2 crowd crowd right
sound BOOTH.out:1 commentary english mono
server VT
shuffler BED
cable DESK.out to BED.desk
cable BOOTH.out to BED.booth
shuffle BED.out:1 from desk:2
shuffle BED.out:2 from desk:1
shuffle BED.out:3 from booth:1
shuffler E1
cable BED.out to E1.bed
cable E1.out to VT.a
shuffle E1.out:1 from bed:1
shuffle E1.out:2 from bed:2
shuffler E2
cable BED.out to E2.bed
cable E2.out to VT.b
shuffle E2.out:1 from bed:1
shuffle E2.out:2 from bed:2
shuffler E3
cable BED.out to E3.bed
cable E3.out to VT.c
shuffle E3.out:1 from bed:3
shuffle E3.out:2 from bed:2
shuffle E3.out:3 from bed:3
