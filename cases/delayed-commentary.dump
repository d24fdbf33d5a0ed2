server V
source S latency 2
router R latency 0
shuffler BED latency 0
shuffler E2 latency 0
shuffler E3 latency 0
shuffler E1 latency 0
sound S.desk:1 other crowd left
sound S.desk:2 other crowd right
sound S.desk:3 commentary english mono
sound S.cam2:1 other cam2 left
sound S.cam2:2 other cam2 right
sound S.cam3:1 other cam3 left
sound S.cam3:2 other cam3 right
sound S.cam1:1 other cam1 left
sound S.cam1:2 other cam1 right
cable S.desk to BED.in delay 0
cable S.cam2 to R.in-cam2 delay 0
cable R.to-e2 to E2.in-cam delay 0
cable BED.out to E2.in-bed delay 0
cable E2.out to R.in-e2 delay 0
cable R.to-v2 to V.i2 delay 0
cable S.cam3 to R.in-cam3 delay 0
cable R.to-e3 to E3.in-cam delay 0
cable BED.out to E3.in-bed delay 0
cable E3.out to R.in-e3 delay 0
cable R.to-v3 to V.i3 delay 0
cable S.cam1 to R.in-cam1 delay 0
cable R.to-e1 to E1.in-cam delay 0
cable BED.out to E1.in-bed delay 0
cable E1.out to R.in-e1 delay 0
cable R.to-v1 to V.i1 delay 0
shuffle BED.out:1 from in:2
shuffle BED.out:2 from in:1
shuffle BED.out:3 from in:3
route R.to-e2 from in-cam2
route R.to-v2 from in-e2
shuffle E2.out:1 from in-cam:1 delay 40
shuffle E2.out:2 from in-cam:2 delay 40
shuffle E2.out:3 from in-bed:1 delay 40
shuffle E2.out:4 from in-bed:2 delay 40
shuffle E2.out:5 off
route R.to-e3 from in-cam3
route R.to-v3 from in-e3
shuffle E3.out:1 from in-cam:1 delay 40
shuffle E3.out:2 from in-cam:2 delay 40
shuffle E3.out:3 from in-bed:1 delay 40
shuffle E3.out:4 from in-bed:2 delay 40
shuffle E3.out:5 off
route R.to-e1 from in-cam1
route R.to-v1 from in-e1
shuffle E1.out:1 from in-cam:1 delay 40
shuffle E1.out:2 from in-cam:2 delay 40
shuffle E1.out:3 from in-bed:1 delay 40
shuffle E1.out:4 from in-bed:2 delay 40
shuffle E1.out:5 from in-bed:3 delay 80
