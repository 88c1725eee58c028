time_s,west,east,detector_a,detector_b
0.0000,-9.9,-9.9,-0,-0
0.0167,-9.7,-9.7,1,0
0.0333,-9.3,-9.3,-1,1
0.0500,-8.7,-8.7,1,-1
0.0667,-10.2,-10.2,1,1
0.0833,-10.5,-10.5,-2,1
0.1000,-10.8,-10.8,-2,1
0.1167,-10.6,-10.6,-0,-0
0.1333,-9.6,-9.6,-0,0
0.1500,-10.0,-10.0,-2,-0
0.1667,-8.7,-8.7,-1,1
0.1833,-8.4,-8.4,1,1
0.2000,-9.5,-9.5,1,1
0.2167,-10.0,-10.0,1,3
0.2333,-10.1,-10.1,0,0
0.2500,-9.6,-9.6,0,0
0.2667,-9.1,-9.1,-0,-0
0.2833,-8.5,-8.5,0,8
0.3000,-10.0,-10.0,0,24
0.3167,-11.3,-11.3,-1,50
0.3333,-9.4,-9.4,-2,64
0.3500,-7.7,-8.0,1,50
0.3667,-9.3,-10.0,1,22
0.3833,-7.1,-8.1,1,6
0.4000,-7.9,-9.2,1,2
0.4167,-6.9,-8.5,1,-1
0.4333,-6.4,-8.4,0,1
0.4500,-5.0,-7.3,1,-1
0.4667,-5.0,-7.7,-0,0
0.4833,-4.8,-7.8,-0,0
0.5000,-3.6,-6.8,-0,-2
0.5167,-2.6,-6.2,-0,1
0.5333,-2.8,-6.7,-0,-0
0.5500,-1.1,-5.2,2,-0
0.5667,-0.1,-4.6,0,-0
0.5833,1.7,-3.2,-0,-0
0.6000,0.3,-5.0,-3,-0
0.6167,1.7,-3.9,-1,-0
0.6333,3.9,-2.1,-0,1
0.6500,3.5,-2.7,1,1
0.6667,2.7,-3.8,-1,-0
0.6833,3.3,-3.5,1,2
0.7000,4.0,-3.1,-1,8
0.7167,4.8,-2.6,2,28
0.7333,4.2,-3.6,0,66
0.7500,6.4,-1.8,-0,94
0.7667,9.3,0.4,0,80
0.7833,9.1,-0.7,1,42
0.8000,11.7,1.0,-1,15
0.8167,11.8,0.4,0,3
0.8333,13.6,1.5,0,3
0.8500,15.0,2.2,-1,9
0.8667,17.3,3.9,1,29
0.8833,17.9,3.7,0,67
0.9000,19.4,4.3,1,94
0.9167,21.9,5.4,-0,78
0.9333,26.6,8.6,0,41
0.9500,30.4,10.9,-1,10
0.9667,31.4,10.6,0,2
0.9833,33.5,11.6,-0,-0
1.0000,34.6,11.7,1,-0
1.0167,37.4,13.5,0,1
1.0333,40.0,15.0,2,1
1.0500,43.2,17.0,-1,-0
1.0667,46.9,19.1,-2,1
1.0833,49.0,19.6,-1,-2
1.1000,51.7,20.7,-1,0
1.1167,55.4,22.9,-1,0
1.1333,58.6,24.8,-1,1
1.1500,59.0,24.1,-2,2
1.1667,61.1,25.4,-3,-1
1.1833,63.3,26.7,-1,1
1.2000,65.8,28.1,0,-1
1.2167,68.2,29.3,-0,-0
1.2333,71.2,30.7,1,-0
1.2500,75.5,33.2,1,1
1.2667,78.5,34.5,1,0
1.2833,80.0,34.3,-1,1
1.3000,84.3,37.3,-1,-0
1.3167,84.9,37.0,-1,-1
1.3333,87.9,39.5,1,-1
1.3500,87.0,38.6,1,2
1.3667,86.6,37.9,2,1
1.3833,88.6,39.2,-1,-0
1.4000,90.2,39.9,1,-1
1.4167,94.5,43.0,-0,1
1.4333,96.9,44.1,-1,0
1.4500,98.2,44.4,-0,0
1.4667,99.2,44.7,-0,-0
1.4833,99.8,45.1,1,1
1.5000,100.2,45.5,0,-0
1.5167,99.6,44.9,1,2
1.5333,99.7,44.8,-1,2
1.5500,100.6,45.0,1,-0
1.5667,103.8,47.2,-2,-1
1.5833,106.3,48.4,-1,1
1.6000,110.2,50.9,1,1
1.6167,111.3,51.1,1,0
1.6333,112.7,51.8,1,-2
1.6500,110.9,49.8,-1,-2
1.6667,112.5,51.5,-1,1
1.6833,112.4,51.5,-0,-1
1.7000,113.6,52.5,-3,-0
1.7167,114.3,52.5,-0,0
1.7333,115.8,52.9,1,2
1.7500,117.4,53.5,-0,2
1.7667,118.4,54.0,0,-2
1.7833,119.1,54.6,1,2
1.8000,119.0,54.9,1,1
1.8167,117.7,54.4,-1,0
1.8333,113.4,51.2,2,1
1.8500,112.0,50.9,-0,0
1.8667,110.8,50.4,1,1
1.8833,111.0,50.9,0,2
1.9000,110.0,50.2,1,-2
1.9167,109.7,50.4,-1,3
1.9333,108.2,49.6,0,0
1.9500,105.0,47.3,1,-0
1.9667,102.3,46.0,0,-0
1.9833,98.9,44.2,-0,-0
2.0000,97.0,44.3,-1,-1
2.0167,92.8,42.0,-1,-1
2.0333,88.8,39.6,-1,-2
2.0500,87.2,39.3,-0,-0
2.0667,84.6,37.5,0,1
2.0833,83.8,37.5,1,1
2.1000,81.0,35.5,1,0
2.1167,80.3,35.8,-1,-1
2.1333,75.5,32.3,0,0
2.1500,74.9,33.3,-0,2
2.1667,69.5,29.7,-0,2
2.1833,66.5,28.4,-0,1
2.2000,63.7,27.2,2,-0
2.2167,59.3,24.1,-1,1
2.2333,56.6,22.4,-0,-0
2.2500,58.2,24.8,1,1
2.2667,55.4,23.0,6,1
2.2833,53.2,21.9,27,1
2.3000,50.0,20.0,53,-0
2.3167,47.3,18.7,63,1
2.3333,45.6,18.4,44,-0
2.3500,41.5,15.6,20,-0
2.3667,38.3,13.5,5,1
2.3833,38.0,14.1,1,-1
2.4000,36.3,13.2,0,1
2.4167,35.0,12.6,0,0
2.4333,34.3,12.6,1,-1
2.4500,31.3,10.4,-0,-0
2.4667,30.5,10.6,-0,1
2.4833,27.8,9.0,1,1
2.5000,24.7,7.1,0,-1
2.5167,23.2,6.8,-1,0
2.5333,23.9,8.6,-2,-2
2.5500,19.1,4.7,-0,-1
2.5667,17.4,3.9,1,-1
2.5833,16.0,3.2,1,-1
2.6000,14.9,3.0,-0,-0
2.6167,11.6,0.6,2,-1
2.6333,11.4,1.4,1,-0
2.6500,9.5,0.5,1,-2
2.6667,6.6,-1.2,3,-1
2.6833,4.9,-1.9,14,0
2.7000,1.5,-4.3,43,-1
2.7167,-1.2,-6.1,81,0
2.7333,-0.5,-4.6,91,1
2.7500,-2.0,-5.7,63,0
2.7667,-2.3,-5.6,26,-1
2.7833,-3.0,-5.8,5,3
2.8000,-6.4,-8.6,2,1
2.8167,-5.5,-7.2,3,0
2.8333,-6.1,-7.4,18,-1
2.8500,-8.8,-9.6,50,-1
2.8667,-8.0,-8.2,87,-1
2.8833,-8.2,-8.2,89,1
2.9000,-8.3,-8.3,54,1
2.9167,-7.5,-7.5,20,-1
2.9333,-11.4,-11.4,3,-1
2.9500,-9.5,-9.5,-1,-0
2.9667,-9.0,-9.0,0,2
2.9833,-7.8,-7.8,-0,0
3.0000,-9.3,-9.3,-1,-3
3.0167,-8.8,-8.8,1,3
3.0333,-8.7,-8.7,-0,1
3.0500,-9.8,-9.8,0,0
3.0667,-8.9,-8.9,-2,-1
3.0833,-10.8,-10.8,-0,-1
3.1000,-8.4,-8.4,2,0
3.1167,-9.9,-9.9,-2,-1
3.1333,-8.3,-8.3,-0,-0
3.1500,-7.6,-7.6,0,0
3.1667,-9.2,-9.2,2,1
3.1833,-8.7,-8.7,-0,1
3.2000,-9.3,-9.3,1,0
3.2167,-9.7,-9.7,2,-1
