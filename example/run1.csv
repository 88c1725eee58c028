time_s,strain_ue,detector_a,detector_b
0.0000,0.5,2,0
0.0100,-0.3,-1,-1
0.0200,-1.3,-1,1
0.0300,1.3,-1,1
0.0400,0.8,-2,3
0.0500,0.7,0,-0
0.0600,-0.2,0,0
0.0700,0.1,-0,-0
0.0800,-1.7,-0,1
0.0900,0.6,-0,0
0.1000,-1.0,-2,-0
0.1100,-1.2,-0,1
0.1200,-0.6,-1,-1
0.1300,-1.5,1,2
0.1400,0.0,-0,1
0.1500,-0.1,-2,-1
0.1600,0.8,1,0
0.1700,0.3,-1,1
0.1800,1.0,0,1
0.1900,-1.4,0,-1
0.2000,-0.3,-2,-1
0.2100,-0.3,1,1
0.2200,-0.2,0,1
0.2300,0.3,-1,1
0.2400,0.2,-1,-0
0.2500,0.4,-1,-1
0.2600,0.3,0,1
0.2700,-0.3,0,2
0.2800,0.4,-1,1
0.2900,-1.1,1,-1
0.3000,0.7,1,0
0.3100,0.8,5,-0
0.3200,-1.0,6,-0
0.3300,0.5,17,2
0.3400,-0.3,28,2
0.3500,0.3,40,-0
0.3600,-0.6,54,-0
0.3700,-0.2,62,-4
0.3800,-1.2,64,3
0.3900,-0.2,57,-1
0.4000,0.2,41,1
0.4100,1.8,29,1
0.4200,2.2,13,1
0.4300,2.0,7,1
0.4400,2.0,4,1
0.4500,1.9,2,-0
0.4600,3.3,2,2
0.4700,2.4,1,0
0.4800,3.7,0,1
0.4900,4.2,-1,-2
0.5000,5.9,1,-1
0.5100,4.7,-1,1
0.5200,6.1,-0,0
0.5300,5.9,-0,2
0.5400,5.1,1,1
0.5500,6.6,1,-0
0.5600,5.1,1,1
0.5700,6.6,0,1
0.5800,7.6,0,0
0.5900,6.6,1,2
0.6000,9.0,-1,0
0.6100,9.4,-1,-2
0.6200,8.8,0,-0
0.6300,8.9,0,-1
0.6400,10.2,0,-1
0.6500,9.4,-0,-1
0.6600,9.0,-0,-1
0.6700,10.6,1,0
0.6800,11.8,-1,2
0.6900,11.0,0,2
0.7000,11.9,0,-0
0.7100,10.8,-0,0
0.7200,11.2,-1,0
0.7300,12.5,-0,-1
0.7400,13.0,1,0
0.7500,12.1,-2,-0
0.7600,13.7,1,1
0.7700,13.1,1,-3
0.7800,13.6,2,0
0.7900,13.8,8,1
0.8000,15.3,15,2
0.8100,14.5,30,-1
0.8200,16.7,49,-1
0.8300,17.1,70,-2
0.8400,18.5,90,1
0.8500,19.0,96,-0
0.8600,17.6,89,3
0.8700,18.7,73,-1
0.8800,19.6,51,1
0.8900,19.5,32,-0
0.9000,20.1,19,-1
0.9100,20.5,7,-1
0.9200,23.0,2,1
0.9300,21.5,1,3
0.9400,23.6,2,-0
0.9500,24.4,3,0
0.9600,26.7,8,-1
0.9700,24.6,16,-0
0.9800,27.3,32,2
0.9900,29.0,51,0
1.0000,29.9,73,0
1.0100,29.8,90,1
1.0200,33.2,94,0
1.0300,31.8,88,-1
1.0400,35.5,71,-1
1.0500,35.5,49,1
1.0600,36.0,30,-1
1.0700,35.8,15,2
1.0800,37.2,8,0
1.0900,39.3,2,-0
1.1000,40.3,1,0
1.1100,41.8,-1,1
1.1200,44.5,1,2
1.1300,46.5,0,-0
1.1400,46.6,-0,2
1.1500,50.0,0,0
1.1600,50.8,1,-1
1.1700,52.8,2,-0
1.1800,52.6,1,2
1.1900,54.7,-2,-0
1.2000,55.3,2,2
1.2100,59.0,-0,-1
1.2200,58.0,0,-2
1.2300,59.6,-0,-0
1.2400,60.1,-1,-1
1.2500,61.8,-0,1
1.2600,64.0,1,2
1.2700,62.4,-0,-0
1.2800,65.3,-1,1
1.2900,66.5,0,-0
1.3000,68.2,-2,-1
1.3100,69.4,-1,1
1.3200,71.0,-2,-1
1.3300,74.6,2,-0
1.3400,76.4,1,0
1.3500,76.6,2,-0
1.3600,78.8,3,-2
1.3700,79.9,-1,1
1.3800,81.6,1,0
1.3900,81.3,0,-1
1.4000,82.6,1,0
1.4100,83.5,1,1
1.4200,84.5,2,1
1.4300,84.9,-1,0
1.4400,86.5,-1,-1
1.4500,88.3,-1,0
1.4600,89.5,-0,1
1.4700,91.8,2,0
1.4800,93.7,2,-0
1.4900,96.5,1,1
1.5000,99.1,0,-0
1.5100,98.8,-0,-1
1.5200,100.1,-0,-1
1.5300,100.3,2,0
1.5400,100.7,-0,-0
1.5500,100.4,2,1
1.5600,101.1,0,-0
1.5700,100.8,0,0
1.5800,100.1,-1,-0
1.5900,100.3,1,-0
1.6000,101.3,-1,2
1.6100,101.5,-1,0
1.6200,103.7,-1,0
1.6300,104.5,-1,-2
1.6400,105.7,-1,-0
1.6500,106.1,-0,1
1.6600,108.5,1,-0
1.6700,110.1,1,2
1.6800,108.7,1,-1
1.6900,110.9,1,0
1.7000,111.6,0,1
1.7100,111.4,0,1
1.7200,110.9,0,0
1.7300,111.3,0,0
1.7400,111.5,-2,2
1.7500,112.1,1,2
1.7600,111.4,0,0
1.7700,112.0,1,1
1.7800,112.4,1,1
1.7900,114.9,-0,1
1.8000,115.6,0,1
1.8100,117.8,0,-1
1.8200,120.9,1,-2
1.8300,120.4,-1,-0
1.8400,121.0,0,0
1.8500,123.1,-1,1
1.8600,122.9,2,0
1.8700,123.0,1,-2
1.8800,122.4,-1,-1
1.8900,123.3,1,-0
1.9000,121.9,2,-0
1.9100,122.5,0,-1
1.9200,122.5,1,-1
1.9300,122.9,0,-0
1.9400,123.0,-1,-1
1.9500,124.2,1,0
1.9600,123.8,-0,1
1.9700,127.0,0,0
1.9800,129.0,-0,0
1.9900,129.0,2,-0
2.0000,129.5,2,-0
2.0100,129.1,-0,0
2.0200,129.3,-1,0
2.0300,128.1,0,1
2.0400,126.1,1,0
2.0500,127.3,0,2
2.0600,124.9,-0,0
2.0700,126.6,0,1
2.0800,123.1,0,0
2.0900,121.3,-1,-0
2.1000,122.4,1,0
2.1100,121.2,-1,-1
2.1200,122.5,0,-2
2.1300,123.4,-1,-0
2.1400,122.7,1,-1
2.1500,122.6,0,1
2.1600,122.3,-1,-1
2.1700,123.1,-2,1
2.1800,121.5,-0,-0
2.1900,119.1,1,-0
2.2000,119.0,0,-0
2.2100,114.8,-1,-1
2.2200,113.1,0,-0
2.2300,109.5,-1,0
2.2400,108.3,0,1
2.2500,106.1,-0,1
2.2600,103.8,1,-1
2.2700,104.2,-0,-0
2.2800,103.1,1,-0
2.2900,102.0,2,-2
2.3000,102.1,-1,0
2.3100,100.9,1,0
2.3200,101.0,-1,1
2.3300,98.5,-0,0
2.3400,97.9,0,-2
2.3500,96.6,1,1
2.3600,96.7,-1,2
2.3700,93.3,1,-1
2.3800,91.7,1,-1
2.3900,89.6,-0,-1
2.4000,86.9,1,-2
2.4100,85.8,0,1
2.4200,81.9,1,0
2.4300,83.0,-0,0
2.4400,82.1,0,-1
2.4500,79.6,-0,-1
2.4600,78.5,-0,0
2.4700,78.1,-1,-2
2.4800,78.4,-1,2
2.4900,77.0,-1,1
2.5000,76.1,1,1
2.5100,75.8,1,-0
2.5200,72.8,-0,0
2.5300,72.3,-1,1
2.5400,71.2,-1,1
2.5500,67.8,0,1
2.5600,66.8,-1,2
2.5700,66.2,1,5
2.5800,62.7,1,10
2.5900,61.9,0,20
2.6000,60.2,-1,32
2.6100,58.4,0,48
2.6200,56.6,1,58
2.6300,57.6,0,63
2.6400,57.4,0,63
2.6500,54.7,0,50
2.6600,54.3,2,38
2.6700,53.9,-1,22
2.6800,54.3,1,11
2.6900,50.9,1,6
2.7000,51.4,1,1
2.7100,50.0,-0,0
2.7200,46.8,-0,1
2.7300,47.8,1,0
2.7400,44.0,1,-0
2.7500,44.7,0,-0
2.7600,43.0,-0,0
2.7700,41.6,1,2
2.7800,42.3,-1,-0
2.7900,41.0,-2,1
2.8000,39.6,-2,0
2.8100,39.0,0,-1
2.8200,38.8,-1,-0
2.8300,38.2,-2,-2
2.8400,37.9,-0,2
2.8500,36.5,0,1
2.8600,34.8,-1,0
2.8700,34.6,0,1
2.8800,32.6,-1,-2
2.8900,31.2,-1,-0
2.9000,29.2,1,-1
2.9100,28.5,0,-0
2.9200,27.9,-0,-1
2.9300,26.5,2,-0
2.9400,25.8,-2,1
2.9500,24.8,0,1
2.9600,23.6,-1,2
2.9700,24.6,1,2
2.9800,22.4,0,1
2.9900,21.4,-3,-1
3.0000,19.4,0,-1
3.0100,20.5,2,0
3.0200,18.7,-0,-1
3.0300,17.0,1,0
3.0400,16.4,1,3
3.0500,15.3,-2,8
3.0600,14.2,1,19
3.0700,13.3,0,32
3.0800,11.6,-1,54
3.0900,11.0,-1,76
3.1000,9.3,0,90
3.1100,9.0,-0,94
3.1200,8.1,-1,87
3.1300,7.2,1,67
3.1400,8.7,-0,46
3.1500,6.5,1,29
3.1600,5.6,-0,16
3.1700,6.0,-0,7
3.1800,5.8,1,1
3.1900,5.2,2,1
3.2000,3.2,1,1
3.2100,5.1,-1,2
3.2200,4.5,-2,9
3.2300,2.8,1,19
3.2400,1.9,0,35
3.2500,2.2,0,54
3.2600,2.5,-0,76
3.2700,2.2,2,90
3.2800,1.7,-2,96
3.2900,1.3,2,87
3.3000,2.6,1,68
3.3100,1.2,0,48
3.3200,2.0,-0,27
3.3300,1.6,1,14
3.3400,1.0,-1,7
3.3500,0.8,-0,5
3.3600,1.0,0,1
3.3700,2.6,1,3
3.3800,-0.0,-0,-1
3.3900,-0.8,-1,-1
3.4000,1.1,-0,1
3.4100,1.6,0,0
3.4200,0.6,1,-0
3.4300,-0.5,-0,-0
3.4400,2.4,1,1
3.4500,2.7,-1,1
3.4600,-0.3,1,1
3.4700,1.1,-1,1
3.4800,0.8,-1,1
3.4900,1.5,1,0
3.5000,-0.4,0,-0
3.5100,1.7,1,0
3.5200,-0.8,1,1
3.5300,0.8,-0,1
3.5400,2.0,-1,-2
3.5500,1.4,-1,1
3.5600,1.1,-1,1
3.5700,-0.1,-1,0
3.5800,0.8,0,1
3.5900,2.1,1,-2
3.6000,2.8,0,-1
3.6100,0.4,-1,-1
3.6200,1.6,-0,1
3.6300,0.4,-0,-0
3.6400,0.6,1,2
3.6500,1.7,0,0
3.6600,1.7,-1,-0
