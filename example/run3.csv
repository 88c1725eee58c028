time_s,strain_ue,detector_a,detector_b
0.0000,7.8,0,-0
0.0100,6.9,-1,-1
0.0200,7.1,1,0
0.0300,7.0,0,-0
0.0400,7.5,0,-1
0.0500,6.6,1,2
0.0600,7.9,-2,-0
0.0700,7.3,0,0
0.0800,7.8,1,-0
0.0900,7.5,-1,1
0.1000,7.1,-1,1
0.1100,8.0,2,-0
0.1200,7.6,1,0
0.1300,8.9,1,-1
0.1400,7.7,0,1
0.1500,7.7,1,1
0.1600,7.2,1,1
0.1700,9.4,-1,-1
0.1800,7.6,-1,1
0.1900,8.6,-2,1
0.2000,7.2,1,-0
0.2100,7.3,1,-0
0.2200,8.5,0,0
0.2300,6.2,0,1
0.2400,9.7,2,-1
0.2500,7.8,-0,-0
0.2600,7.8,-1,-0
0.2700,7.3,2,-1
0.2800,6.4,4,0
0.2900,9.0,9,1
0.3000,7.5,16,0
0.3100,8.5,29,-0
0.3200,9.0,39,0
0.3300,9.7,44,-1
0.3400,8.2,43,-2
0.3500,7.9,34,1
0.3600,8.8,24,0
0.3700,9.7,12,-1
0.3800,9.9,2,-1
0.3900,10.4,2,1
0.4000,8.0,0,1
0.4100,10.4,-0,1
0.4200,10.5,2,1
0.4300,10.2,0,0
0.4400,11.4,-0,0
0.4500,10.1,-0,-1
0.4600,12.7,-1,1
0.4700,10.3,-0,-1
0.4800,11.0,-1,0
0.4900,12.1,0,1
0.5000,12.7,2,0
0.5100,12.1,1,-1
0.5200,12.6,0,2
0.5300,14.4,2,1
0.5400,14.0,-0,2
0.5500,12.4,-0,0
0.5600,14.6,0,1
0.5700,14.1,1,1
0.5800,15.4,-1,1
0.5900,14.8,0,1
0.6000,14.4,-0,1
0.6100,15.5,0,-0
0.6200,15.1,-0,-0
0.6300,15.8,1,-2
0.6400,15.0,1,1
0.6500,18.1,1,1
0.6600,17.9,0,2
0.6700,18.4,0,1
0.6800,16.5,-0,1
0.6900,16.6,0,2
0.7000,18.4,-1,-1
0.7100,18.4,1,-0
0.7200,19.5,1,0
0.7300,19.5,3,1
0.7400,19.9,6,0
0.7500,18.5,13,-1
0.7600,19.4,28,-1
0.7700,19.5,46,2
0.7800,19.7,67,0
0.7900,20.1,78,-1
0.8000,21.2,78,-0
0.8100,20.9,64,1
0.8200,23.0,42,-1
0.8300,22.5,24,-0
0.8400,24.0,10,0
0.8500,26.0,4,1
0.8600,26.8,1,1
0.8700,27.5,0,-1
0.8800,27.8,1,1
0.8900,29.3,-2,1
0.9000,28.0,-0,0
0.9100,30.3,0,0
0.9200,29.6,1,-2
0.9300,30.2,1,-1
0.9400,30.8,-1,-2
0.9500,33.5,-1,3
0.9600,32.7,2,-1
0.9700,32.9,-1,1
0.9800,35.5,-1,-1
0.9900,35.3,-2,1
1.0000,38.2,-0,0
1.0100,38.2,-0,-0
1.0200,39.5,-1,1
1.0300,39.5,-1,1
1.0400,40.6,1,-1
1.0500,39.8,0,-1
1.0600,40.8,-1,-2
1.0700,41.9,-1,0
1.0800,42.3,-0,-1
1.0900,42.8,0,0
1.1000,43.6,-0,2
1.1100,43.7,-0,-0
1.1200,44.5,-1,-0
1.1300,48.4,-1,0
1.1400,45.1,1,-2
1.1500,48.1,0,2
1.1600,49.3,-0,0
1.1700,48.9,-1,-1
1.1800,50.4,-1,-1
1.1900,52.1,-1,0
1.2000,53.6,-2,1
1.2100,53.7,1,1
1.2200,54.6,1,-1
1.2300,54.3,-2,0
1.2400,54.3,3,1
1.2500,55.6,0,-1
1.2600,55.0,1,1
1.2700,56.5,1,-0
1.2800,58.7,-1,0
1.2900,57.4,-1,-1
1.3000,58.8,1,-1
1.3100,59.7,0,-2
1.3200,61.0,2,1
1.3300,62.7,-1,-1
1.3400,63.5,-0,-0
1.3500,63.0,-1,1
1.3600,61.4,1,-0
1.3700,62.4,1,-2
1.3800,63.9,-1,-1
1.3900,62.7,0,-0
1.4000,62.3,0,0
1.4100,61.5,-2,1
1.4200,62.3,-1,1
1.4300,61.2,1,-1
1.4400,63.1,2,0
1.4500,63.0,-0,-1
1.4600,63.7,1,-2
1.4700,63.4,1,-0
1.4800,63.8,-2,-1
1.4900,64.4,-1,1
1.5000,65.4,0,1
1.5100,65.8,0,-1
1.5200,65.9,0,-0
1.5300,66.8,2,-1
1.5400,66.7,1,1
1.5500,66.3,1,-1
1.5600,65.5,1,-0
1.5700,65.4,0,-1
1.5800,67.1,1,0
1.5900,66.7,-1,1
1.6000,65.3,1,1
1.6100,66.1,-0,-1
1.6200,68.2,1,1
1.6300,67.4,-1,-1
1.6400,68.2,1,-1
1.6500,67.9,2,-0
1.6600,68.3,-0,-1
1.6700,69.2,-0,0
1.6800,70.3,-0,-0
1.6900,71.3,-0,1
1.7000,70.6,1,0
1.7100,69.4,-1,1
1.7200,70.5,1,0
1.7300,69.9,1,-1
1.7400,70.3,1,0
1.7500,68.6,-1,-0
1.7600,69.7,-1,2
1.7700,69.2,0,1
1.7800,68.7,-2,-0
1.7900,70.0,-2,-1
1.8000,68.1,-0,-1
1.8100,68.3,-2,-1
1.8200,68.4,-2,-0
1.8300,68.4,-0,-1
1.8400,66.2,-0,0
1.8500,65.1,1,-0
1.8600,64.6,0,1
1.8700,62.6,-0,0
1.8800,63.4,-3,-2
1.8900,62.0,-1,1
1.9000,60.5,-0,0
1.9100,59.9,1,-0
1.9200,58.0,1,0
1.9300,58.5,-1,1
1.9400,55.9,0,-0
1.9500,56.6,-1,-0
1.9600,55.4,0,2
1.9700,54.5,-1,-1
1.9800,53.3,-1,-1
1.9900,55.5,-2,-1
2.0000,53.8,-0,-1
2.0100,53.0,1,-1
2.0200,52.3,1,1
2.0300,51.3,-1,0
2.0400,51.0,0,0
2.0500,49.6,0,-1
2.0600,49.8,-0,1
2.0700,48.6,0,1
2.0800,47.0,-0,-0
2.0900,46.4,-0,-1
2.1000,45.4,1,0
2.1100,45.2,0,-0
2.1200,43.0,-0,-0
2.1300,41.7,1,-1
2.1400,41.6,-2,-0
2.1500,41.2,-0,-1
2.1600,41.6,0,-1
2.1700,40.6,-1,-0
2.1800,39.0,1,-1
2.1900,38.7,-1,-2
2.2000,38.6,-1,2
2.2100,38.1,0,1
2.2200,35.5,1,0
2.2300,35.8,0,3
2.2400,34.4,-2,6
2.2500,33.1,1,15
2.2600,31.9,1,25
2.2700,31.7,2,37
2.2800,31.7,-0,45
2.2900,31.4,-0,44
2.3000,30.8,1,34
2.3100,29.1,-0,24
2.3200,30.0,1,12
2.3300,28.8,-0,6
2.3400,27.5,2,3
2.3500,28.7,1,-0
2.3600,28.3,-1,-0
2.3700,26.6,-1,1
2.3800,26.3,1,1
2.3900,26.5,-1,0
2.4000,25.4,0,0
2.4100,23.6,0,0
2.4200,24.1,0,-1
2.4300,23.8,-0,-2
2.4400,23.2,1,-1
2.4500,23.7,-1,-0
2.4600,23.2,-0,1
2.4700,21.3,-0,0
2.4800,20.6,-2,1
2.4900,20.4,0,1
2.5000,20.3,1,-1
2.5100,19.8,2,1
2.5200,20.2,1,-1
2.5300,18.7,0,-0
2.5400,18.2,-0,-2
2.5500,18.4,-1,-3
2.5600,15.9,-2,-0
2.5700,15.7,1,-0
2.5800,15.8,0,0
2.5900,14.9,-2,-1
2.6000,15.7,0,0
2.6100,13.9,-0,2
2.6200,14.8,1,-1
2.6300,13.9,-1,0
2.6400,13.3,-1,1
2.6500,11.8,1,1
2.6600,13.3,0,-1
2.6700,11.8,1,2
2.6800,10.5,1,7
2.6900,10.4,-0,15
2.7000,11.6,-1,34
2.7100,7.8,-2,56
2.7200,9.4,-1,72
2.7300,9.1,1,80
2.7400,8.6,-1,73
2.7500,8.0,3,55
2.7600,8.0,-1,32
2.7700,9.6,-1,15
2.7800,8.7,1,8
2.7900,8.8,1,3
2.8000,9.3,1,0
2.8100,7.5,1,0
2.8200,8.8,-1,-0
2.8300,8.3,0,0
2.8400,9.5,0,1
2.8500,8.6,0,-1
2.8600,8.8,-2,-1
2.8700,9.6,-0,-1
2.8800,7.9,1,1
2.8900,9.0,-1,-2
2.9000,7.1,1,-1
2.9100,9.6,-1,0
2.9200,9.4,-1,0
2.9300,8.6,-0,-1
2.9400,10.6,-0,-1
2.9500,7.9,1,1
2.9600,7.9,-0,0
2.9700,7.2,-0,1
2.9800,8.4,-1,0
2.9900,8.8,-0,1
3.0000,10.6,2,-1
3.0100,9.6,2,-1
3.0200,9.0,1,1
3.0300,8.1,1,1
3.0400,8.8,0,-2
3.0500,8.6,-0,1
