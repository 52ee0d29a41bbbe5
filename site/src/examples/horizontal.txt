MD (ft),Inc,Azi
0,0.0,0.0
100,0.1,80.6
200,0.2,80.4
300,0.1,81.2
400,0.0,81.6
500,0.1,82.4
600,0.1,83.2
700,0.2,82.1
800,0.6,83.8
900,0.3,84.6
1000,0.5,85.0
1100,0.4,85.6
1200,0.3,86.6
1300,0.4,86.4
1400,0.7,87.1
1500,0.7,87.7
1600,0.1,87.9
1700,0.7,88.2
1800,1.1,88.5
1900,0.9,88.5
2000,1.0,89.2
2100,0.7,91.5
2200,1.1,90.9
2300,1.1,90.8
2400,0.9,92.1
2500,0.8,92.6
2600,0.9,93.0
2700,1.0,94.2
2800,1.5,93.7
2900,1.0,94.1
3000,1.4,94.5
3100,1.5,95.9
3200,1.5,95.7
3300,5.5,96.2
3400,9.3,96.7
3500,13.3,97.1
3600,16.7,97.7
3700,20.6,97.7
3800,24.6,98.9
3900,28.0,98.9
4000,32.2,99.3
4100,36.3,99.2
4200,40.1,100.1
4300,49.0,100.6
4400,52.8,100.8
4500,56.9,102.5
4600,60.9,102.3
4700,64.7,102.2
4800,68.6,103.8
4900,72.1,103.6
5000,76.5,103.8
5100,80.3,104.7
5200,84.5,105.1
5300,88.3,105.1
5400,88.3,105.2
5500,88.3,105.1
5600,88.5,106.2
5700,88.5,105.8
5800,88.8,105.9
5900,89.0,106.2
6000,88.7,105.7
6100,89.2,106.7
6200,89.4,106.7
6300,89.4,106.0
6400,89.7,106.5
6500,89.8,106.6
6600,89.6,107.3
6700,89.8,107.1
6800,90.2,107.9
6900,90.2,107.7
7000,90.2,107.8
7100,90.4,108.8
7200,90.7,127.5
7300,90.6,110.1
7400,91.1,111.3
7500,91.0,112.1
7600,91.2,112.9
7700,91.5,114.0
7800,90.9,114.3
7900,92.1,114.6
8000,91.7,116.5
8100,91.8,117.4
8200,91.7,117.0
8300,92.0,118.1
8400,92.0,119.5
8500,92.4,120.0
8600,92.4,120.9
8700,92.6,121.3
8800,92.8,122.6
8900,92.9,123.5
9000,92.8,123.9
