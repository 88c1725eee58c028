time_s,strain_ue,detector_a,detector_b
0.0000,36.7,-0,-1
0.0100,36.0,-1,1
0.0200,35.7,0,-1
0.0300,36.7,-0,0
0.0400,36.6,-1,1
0.0500,37.2,1,0
0.0600,36.6,0,0
0.0700,36.3,-0,-0
0.0800,35.7,1,-0
0.0900,35.9,-0,-0
0.1000,36.6,-0,1
0.1100,33.8,-1,-1
0.1200,35.4,-1,-0
0.1300,36.5,0,1
0.1400,36.2,-0,1
0.1500,36.9,-1,1
0.1600,37.3,-0,-2
0.1700,36.3,-0,1
0.1800,37.2,-1,-0
0.1900,36.6,2,-0
0.2000,36.0,-0,-0
0.2100,37.7,-1,-1
0.2200,35.7,-0,1
0.2300,36.8,-2,-0
0.2400,35.9,1,1
0.2500,36.5,1,0
0.2600,36.9,-0,9
0.2700,36.3,-1,22
0.2800,37.6,-0,40
0.2900,36.0,-0,58
0.3000,36.4,1,65
0.3100,37.2,1,59
0.3200,37.0,0,44
0.3300,35.9,-0,25
0.3400,37.7,1,11
0.3500,38.5,1,3
0.3600,39.4,2,-0
0.3700,39.9,-0,-2
0.3800,38.8,-1,-2
0.3900,40.9,2,-1
0.4000,41.0,-2,1
0.4100,40.5,2,-0
0.4200,40.7,1,0
0.4300,40.8,0,0
0.4400,41.9,-1,-2
0.4500,41.5,-2,0
0.4600,43.0,0,-2
0.4700,43.5,-0,-0
0.4800,43.1,-1,1
0.4900,44.8,0,0
0.5000,45.3,-0,0
0.5100,45.0,-1,1
0.5200,44.2,-0,-2
0.5300,47.9,-1,0
0.5400,45.2,-1,0
0.5500,45.9,-1,-1
0.5600,47.7,0,-1
0.5700,49.3,-1,-1
0.5800,46.7,-2,1
0.5900,48.1,-1,0
0.6000,48.7,1,-0
0.6100,49.8,-1,-0
0.6200,50.5,-1,2
0.6300,49.8,0,3
0.6400,52.8,2,8
0.6500,49.6,1,25
0.6600,52.4,-0,48
0.6700,52.9,-0,75
0.6800,52.9,0,94
0.6900,53.6,-1,94
0.7000,53.3,1,76
0.7100,56.4,-1,51
0.7200,55.2,-1,25
0.7300,57.6,-0,11
0.7400,56.0,0,5
0.7500,61.2,-1,2
0.7600,60.5,-2,2
0.7700,61.0,-0,5
0.7800,63.5,1,15
0.7900,62.6,-0,30
0.8000,66.8,-1,55
0.8100,67.2,0,79
0.8200,67.4,-1,94
0.8300,68.6,2,88
0.8400,70.7,1,69
0.8500,71.7,-0,43
0.8600,73.5,1,21
0.8700,74.0,0,11
0.8800,76.6,0,4
0.8900,78.6,0,0
0.9000,79.8,0,-0
0.9100,81.4,-1,1
0.9200,83.9,0,-2
0.9300,86.8,1,0
0.9400,88.1,1,-1
0.9500,90.1,-1,0
0.9600,91.8,-1,-1
0.9700,92.5,1,-0
0.9800,95.2,1,1
0.9900,95.7,-0,-0
1.0000,95.8,-1,-1
1.0100,98.3,-0,2
1.0200,101.0,-0,0
1.0300,101.5,0,2
1.0400,102.3,-1,0
1.0500,103.5,0,0
1.0600,107.2,-1,-0
1.0700,106.1,-0,1
1.0800,111.0,0,-1
1.0900,110.8,-0,1
1.1000,114.1,-1,-1
1.1100,116.2,2,-3
1.1200,118.2,0,-1
1.1300,120.9,-0,1
1.1400,121.1,1,-1
1.1500,123.2,0,0
1.1600,126.2,-0,-0
1.1700,125.3,-2,1
1.1800,126.8,0,1
1.1900,127.9,-1,-0
1.2000,128.1,-2,-0
1.2100,130.2,-1,2
1.2200,132.3,0,-0
1.2300,133.4,0,1
1.2400,132.7,-0,-2
1.2500,133.9,-1,0
1.2600,135.9,-0,-0
1.2700,137.9,-0,1
1.2800,138.3,-1,-0
1.2900,141.2,-1,-1
1.3000,140.9,-0,-0
1.3100,141.8,-0,2
1.3200,144.1,-0,-1
1.3300,144.2,-0,2
1.3400,143.2,0,-1
1.3500,144.4,0,-2
1.3600,143.5,1,1
1.3700,144.7,1,-1
1.3800,144.9,1,-0
1.3900,144.9,0,-0
1.4000,144.8,-1,-1
1.4100,148.6,1,-1
1.4200,148.2,1,-1
1.4300,151.2,1,-1
1.4400,151.8,-3,-1
1.4500,151.6,2,-1
1.4600,155.3,-1,0
1.4700,155.9,-0,3
1.4800,157.1,0,1
1.4900,158.2,0,-2
1.5000,156.8,-1,1
1.5100,156.8,1,1
1.5200,157.5,1,1
1.5300,157.2,-2,1
1.5400,157.4,-1,-1
1.5500,157.4,2,-2
1.5600,158.6,-0,-2
1.5700,159.2,2,-1
1.5800,160.9,0,1
1.5900,163.1,1,0
1.6000,164.0,1,1
1.6100,165.7,1,0
1.6200,165.5,1,-0
1.6300,166.7,0,-2
1.6400,166.3,-0,-0
1.6500,166.4,1,-1
1.6600,165.0,0,-1
1.6700,162.8,0,-1
1.6800,161.6,-1,-0
1.6900,160.0,0,1
1.7000,160.2,-1,-1
1.7100,157.7,-1,2
1.7200,157.6,1,-1
1.7300,157.8,1,0
1.7400,156.2,-3,-1
1.7500,157.7,-0,2
1.7600,157.4,-1,0
1.7700,156.6,-1,1
1.7800,156.1,-1,2
1.7900,155.1,0,-1
1.8000,153.7,-2,0
1.8100,152.6,2,1
1.8200,150.5,1,-1
1.8300,147.2,-0,1
1.8400,144.7,0,1
1.8500,142.5,0,-1
1.8600,141.3,1,1
1.8700,137.5,0,1
1.8800,137.7,3,0
1.8900,134.6,-1,0
1.9000,134.2,-1,0
1.9100,132.2,1,-1
1.9200,130.7,0,-0
1.9300,129.4,1,-1
1.9400,130.2,2,0
1.9500,128.1,-1,0
1.9600,126.0,1,2
1.9700,125.5,-1,1
1.9800,123.5,1,1
1.9900,120.7,-2,0
2.0000,119.2,-2,0
2.0100,116.8,0,-0
2.0200,116.5,-1,-1
2.0300,109.4,-0,-0
2.0400,111.0,1,0
2.0500,108.2,-1,-1
2.0600,108.4,1,1
2.0700,106.1,-0,-0
2.0800,104.7,0,1
2.0900,102.9,1,2
2.1000,103.1,5,-1
2.1100,101.1,11,3
2.1200,99.1,21,1
2.1300,97.5,38,-1
2.1400,99.0,54,1
2.1500,94.7,66,0
2.1600,93.1,61,-1
2.1700,92.6,49,0
2.1800,91.2,32,1
2.1900,89.0,18,-1
2.2000,87.2,7,0
2.2100,85.9,3,2
2.2200,83.6,2,-1
2.2300,81.8,-0,-2
2.2400,82.1,-1,-0
2.2500,80.1,1,-1
2.2600,80.0,1,0
2.2700,80.6,-0,0
2.2800,79.3,-2,-1
2.2900,77.3,-1,1
2.3000,76.4,0,1
2.3100,75.2,-1,-1
2.3200,73.5,-1,0
2.3300,73.2,-1,-0
2.3400,70.5,-0,1
2.3500,71.9,0,-0
2.3600,69.8,2,1
2.3700,67.0,-1,-0
2.3800,66.6,-1,2
2.3900,66.6,-0,0
2.4000,63.5,-0,0
2.4100,63.3,0,-1
2.4200,61.2,-0,-1
2.4300,60.9,-1,-1
2.4400,60.1,1,1
2.4500,58.2,-2,1
2.4600,56.6,-1,-1
2.4700,55.7,-0,0
2.4800,55.6,1,-1
2.4900,53.6,2,-0
2.5000,51.9,5,-1
2.5100,49.0,13,-2
2.5200,50.0,28,-1
2.5300,47.8,50,0
2.5400,47.5,76,-3
2.5500,45.6,92,1
2.5600,44.9,94,-1
2.5700,45.6,77,1
2.5800,44.1,53,1
2.5900,43.4,29,-2
2.6000,44.3,12,0
2.6100,42.6,4,-1
2.6200,41.0,2,-0
2.6300,41.3,2,0
2.6400,41.0,2,0
2.6500,40.4,9,1
2.6600,38.1,21,-1
2.6700,39.7,41,0
2.6800,38.4,66,1
2.6900,36.5,85,1
2.7000,37.7,96,1
2.7100,35.8,84,0
2.7200,37.5,62,-1
2.7300,35.7,35,0
2.7400,36.9,19,1
2.7500,37.6,9,2
2.7600,37.4,4,-1
2.7700,36.9,1,-0
2.7800,37.3,-1,0
2.7900,36.8,-1,-1
2.8000,37.3,-1,-0
2.8100,37.3,1,-2
2.8200,37.5,2,-2
2.8300,37.3,0,-1
2.8400,36.4,-1,0
2.8500,36.5,-0,-1
2.8600,37.5,0,-0
2.8700,36.3,-1,0
2.8800,37.2,0,-1
2.8900,37.5,-0,0
2.9000,38.0,-2,3
2.9100,37.3,-2,0
2.9200,37.1,0,-0
2.9300,36.8,-1,-0
2.9400,37.6,-0,1
2.9500,36.8,-0,1
2.9600,38.4,-1,-1
2.9700,36.6,1,-1
2.9800,36.9,-0,2
2.9900,38.2,2,-0
3.0000,37.5,-2,-0
3.0100,36.8,1,0
3.0200,36.5,-1,-2
3.0300,37.8,-1,1
