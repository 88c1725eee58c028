time_s,strain_ue,detector_a,detector_b
0.0000,27.5,-0,-2
0.0100,25.8,-0,1
0.0200,24.5,1,0
0.0300,25.8,0,1
0.0400,26.3,1,2
0.0500,26.0,-1,-1
0.0600,27.7,-1,0
0.0700,26.5,-0,0
0.0800,27.1,3,-0
0.0900,26.8,-0,-1
0.1000,26.7,-0,-0
0.1100,26.2,1,-1
0.1200,25.9,0,0
0.1300,27.6,-0,-1
0.1400,27.4,1,-1
0.1500,26.9,1,-2
0.1600,27.2,1,2
0.1700,26.5,-1,1
0.1800,26.5,0,-1
0.1900,26.1,-0,-1
0.2000,27.8,-2,0
0.2100,26.9,2,0
0.2200,26.2,2,2
0.2300,26.5,0,3
0.2400,27.6,-1,11
0.2500,26.3,0,23
0.2600,26.7,0,38
0.2700,27.0,-1,45
0.2800,27.3,0,41
0.2900,27.1,1,29
0.3000,27.0,-0,16
0.3100,30.2,1,7
0.3200,28.9,-0,1
0.3300,28.5,1,-1
0.3400,29.1,-0,1
0.3500,29.6,-1,2
0.3600,30.1,-3,1
0.3700,30.5,1,0
0.3800,30.8,-0,-0
0.3900,30.9,-1,-1
0.4000,30.7,1,-1
0.4100,31.5,0,-1
0.4200,30.7,1,-1
0.4300,31.2,-1,-1
0.4400,31.8,0,0
0.4500,32.5,-0,-0
0.4600,32.8,-2,2
0.4700,32.1,0,1
0.4800,33.6,-1,-0
0.4900,35.0,0,1
0.5000,33.2,2,2
0.5100,35.5,-0,1
0.5200,35.2,1,0
0.5300,33.7,0,1
0.5400,35.8,2,-1
0.5500,35.8,0,0
0.5600,35.4,1,1
0.5700,37.4,-2,-1
0.5800,35.6,0,-2
0.5900,37.7,0,1
0.6000,38.3,-1,3
0.6100,37.3,1,9
0.6200,37.8,0,25
0.6300,38.5,-2,48
0.6400,38.5,-1,70
0.6500,40.1,-1,81
0.6600,40.5,2,68
0.6700,41.7,-0,45
0.6800,42.6,-2,23
0.6900,42.0,-2,8
0.7000,45.0,-0,2
0.7100,44.5,-1,-0
0.7200,46.1,0,1
0.7300,46.4,-0,1
0.7400,46.2,-1,-0
0.7500,47.2,-1,1
0.7600,49.1,-1,-0
0.7700,51.9,-0,0
0.7800,50.7,1,2
0.7900,51.5,0,-0
0.8000,52.2,-2,-3
0.8100,54.1,-1,-1
0.8200,55.7,-0,1
0.8300,55.6,-1,-1
0.8400,58.2,-1,-0
0.8500,58.1,-1,-0
0.8600,58.4,1,-1
0.8700,59.8,0,1
0.8800,61.4,-1,-3
0.8900,61.4,0,-0
0.9000,62.7,1,-1
0.9100,63.2,-1,0
0.9200,64.9,2,2
0.9300,66.2,1,-0
0.9400,67.9,-2,-0
0.9500,68.7,-0,1
0.9600,68.4,-1,2
0.9700,69.7,1,7
0.9800,70.7,-1,14
0.9900,73.2,1,26
1.0000,73.5,-1,37
1.0100,73.5,0,38
1.0200,73.7,0,30
1.0300,74.4,-2,20
1.0400,77.3,-2,9
1.0500,76.8,-1,2
1.0600,78.2,0,1
1.0700,78.3,1,0
1.0800,81.1,-1,2
1.0900,82.0,-0,-0
1.1000,83.7,1,-1
1.1100,83.8,-0,-1
1.1200,85.8,0,1
1.1300,85.1,-2,-1
1.1400,87.4,-1,1
1.1500,88.5,1,1
1.1600,88.1,2,-1
1.1700,88.0,0,0
1.1800,88.1,-0,-2
1.1900,86.9,-0,1
1.2000,87.5,-0,1
1.2100,86.9,-0,1
1.2200,87.6,-0,1
1.2300,90.7,0,-1
1.2400,90.9,-0,1
1.2500,90.2,-0,-0
1.2600,91.3,1,-1
1.2700,92.5,-1,-0
1.2800,94.0,-0,-1
1.2900,95.6,-0,-1
1.3000,96.0,-1,1
1.3100,95.5,0,-0
1.3200,96.9,2,0
1.3300,99.0,1,-2
1.3400,96.9,-0,-0
1.3500,95.9,1,2
1.3600,97.0,1,-1
1.3700,97.7,1,-2
1.3800,97.0,2,-1
1.3900,97.5,-0,1
1.4000,98.7,1,-1
1.4100,99.9,-1,1
1.4200,99.9,0,-1
1.4300,101.9,-2,2
1.4400,103.1,3,1
1.4500,102.4,1,-0
1.4600,103.2,1,-0
1.4700,103.2,1,-1
1.4800,102.1,-1,-0
1.4900,102.2,-0,-2
1.5000,100.4,0,-1
1.5100,98.1,-1,-1
1.5200,98.4,1,0
1.5300,98.3,1,0
1.5400,95.7,1,0
1.5500,94.8,-1,1
1.5600,94.1,0,0
1.5700,93.1,-1,-1
1.5800,92.9,-0,-2
1.5900,93.2,0,1
1.6000,93.3,0,-1
1.6100,92.4,0,1
1.6200,92.8,1,-1
1.6300,90.9,2,-1
1.6400,92.0,-0,1
1.6500,91.2,-0,1
1.6600,90.9,0,0
1.6700,87.9,-0,0
1.6800,86.5,1,-3
1.6900,87.2,-1,-0
1.7000,86.7,1,-0
1.7100,85.5,0,-0
1.7200,84.5,-1,0
1.7300,83.8,-2,-1
1.7400,82.8,-1,-1
1.7500,83.6,0,1
1.7600,83.2,1,-1
1.7700,79.5,-1,1
1.7800,81.6,-1,-1
1.7900,81.6,0,0
1.8000,82.2,-0,-2
1.8100,80.7,1,-1
1.8200,77.7,1,1
1.8300,76.7,5,1
1.8400,76.2,11,-1
1.8500,73.2,26,1
1.8600,73.3,41,-0
1.8700,70.7,45,1
1.8800,69.6,40,1
1.8900,67.9,24,-1
1.9000,67.6,11,-1
1.9100,67.8,4,0
1.9200,67.8,0,1
1.9300,65.8,1,2
1.9400,65.8,0,-1
1.9500,66.3,-1,1
1.9600,63.8,-1,1
1.9700,63.6,-1,-1
1.9800,60.4,-0,2
1.9900,62.2,-0,-1
2.0000,60.4,1,-0
2.0100,58.2,0,-1
2.0200,56.8,0,0
2.0300,56.3,1,1
2.0400,55.2,-1,-0
2.0500,54.4,0,-2
2.0600,53.5,1,-1
2.0700,52.8,-1,-0
2.0800,52.8,1,1
2.0900,51.5,-0,-0
2.1000,50.7,1,0
2.1100,50.4,1,-0
2.1200,50.5,1,0
2.1300,47.1,-1,0
2.1400,48.0,-1,-2
2.1500,44.8,-0,-1
2.1600,45.9,0,-1
2.1700,45.0,-1,-0
2.1800,43.3,-1,-2
2.1900,42.7,3,0
2.2000,40.5,13,0
2.2100,40.6,31,-1
2.2200,38.9,58,1
2.2300,36.6,75,2
2.2400,37.7,75,-0
2.2500,36.3,56,0
2.2600,36.7,32,0
2.2700,37.0,12,1
2.2800,35.8,4,1
2.2900,36.4,0,1
2.3000,34.6,0,1
2.3100,35.6,1,1
2.3200,36.9,-0,2
2.3300,33.2,1,1
2.3400,35.9,1,-1
2.3500,36.2,-1,-0
2.3600,34.2,-1,-0
2.3700,32.5,0,1
2.3800,34.8,0,3
2.3900,31.9,1,1
2.4000,33.1,-0,-0
2.4100,31.5,0,0
2.4200,32.1,2,-2
2.4300,32.0,1,2
2.4400,30.9,-0,1
2.4500,31.4,-0,1
2.4600,31.4,-2,0
2.4700,31.4,-0,1
2.4800,31.1,-1,1
2.4900,29.7,0,-1
2.5000,30.6,-1,-0
2.5100,29.5,0,1
2.5200,29.3,-0,1
2.5300,29.1,-0,-1
2.5400,27.3,3,-1
2.5500,29.5,9,2
2.5600,28.0,22,-1
2.5700,28.7,35,0
2.5800,27.5,41,0
2.5900,26.4,33,2
2.6000,27.3,23,-2
2.6100,27.4,10,2
2.6200,27.6,5,-1
2.6300,26.7,2,-0
2.6400,26.9,0,-1
2.6500,27.6,0,-1
2.6600,27.6,-2,-2
2.6700,29.2,1,2
2.6800,28.5,-1,2
2.6900,26.8,-0,1
2.7000,28.0,-2,0
2.7100,27.1,0,-2
2.7200,27.2,1,0
2.7300,27.0,1,-0
2.7400,27.2,3,-2
2.7500,27.5,-1,2
2.7600,27.6,-1,-1
2.7700,26.9,1,-2
2.7800,28.4,1,-0
2.7900,27.5,0,-0
2.8000,27.3,-1,-1
2.8100,27.8,1,-2
2.8200,25.9,-1,-1
2.8300,27.8,2,0
2.8400,28.1,-0,2
