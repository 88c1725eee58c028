time_s,west,east,detector_a,detector_b
0.0000,8.6,8.6,1,0
0.0167,9.5,9.5,-0,0
0.0333,10.0,10.0,2,2
0.0500,9.3,9.3,3,1
0.0667,8.1,8.1,0,1
0.0833,9.4,9.4,-0,-1
0.1000,8.8,8.8,1,1
0.1167,9.5,9.5,-1,-1
0.1333,7.7,7.7,0,-0
0.1500,8.3,8.3,-2,0
0.1667,8.6,8.6,1,-1
0.1833,10.3,10.3,-0,0
0.2000,7.7,7.7,-0,0
0.2167,9.4,9.4,-0,1
0.2333,9.0,9.0,-0,1
0.2500,8.8,8.8,-0,0
0.2667,9.3,9.3,1,1
0.2833,8.4,8.4,-1,10
0.3000,8.2,8.2,0,23
0.3167,8.1,8.1,0,49
0.3333,8.4,8.4,2,66
0.3500,9.0,9.2,1,52
0.3667,9.6,9.9,-1,25
0.3833,11.0,11.5,1,8
0.4000,11.1,11.8,0,2
0.4167,9.5,10.3,1,-1
0.4333,11.2,12.2,1,2
0.4500,12.3,13.4,1,-2
0.4667,11.9,13.1,0,-1
0.4833,11.7,13.1,1,1
0.5000,12.0,13.6,-1,-0
0.5167,13.3,15.1,-0,-1
0.5333,14.5,16.5,0,2
0.5500,13.8,15.9,-0,-0
0.5667,15.9,18.2,-0,0
0.5833,14.4,16.8,1,-1
0.6000,14.5,17.1,0,-0
0.6167,15.8,18.5,-1,-0
0.6333,16.1,18.9,-1,-0
0.6500,15.8,18.8,-1,-0
0.6667,16.1,19.3,1,2
0.6833,17.3,20.6,2,1
0.7000,16.6,20.1,1,6
0.7167,17.4,21.1,-0,19
0.7333,17.4,21.3,-1,51
0.7500,20.0,24.1,-1,87
0.7667,19.2,23.5,2,90
0.7833,20.1,24.8,0,60
0.8000,22.6,27.6,0,22
0.8167,22.9,28.3,-1,5
0.8333,22.6,28.3,-1,1
0.8500,23.9,30.0,1,3
0.8667,25.3,31.9,-1,15
0.8833,27.0,34.1,-1,47
0.9000,27.2,34.7,-1,84
0.9167,28.7,36.7,-1,92
0.9333,29.5,38.1,-0,63
0.9500,32.3,41.5,0,27
0.9667,33.8,43.5,-0,7
0.9833,32.4,42.6,1,2
1.0000,35.6,46.4,1,0
1.0167,36.5,48.0,1,-0
1.0333,38.2,50.4,-0,-0
1.0500,41.4,54.4,-2,-1
1.0667,42.9,56.7,0,0
1.0833,44.4,58.8,0,0
1.1000,44.0,59.0,0,-2
1.1167,47.3,62.8,0,1
1.1333,47.3,63.2,-1,1
1.1500,48.3,64.7,2,0
1.1667,50.9,67.9,-1,0
1.1833,51.6,69.3,1,-1
1.2000,53.5,72.0,-1,-1
1.2167,55.8,75.2,-0,0
1.2333,57.5,77.7,0,3
1.2500,60.0,80.8,-1,1
1.2667,61.7,83.0,0,1
1.2833,61.6,83.4,0,1
1.3000,61.7,83.8,1,-1
1.3167,62.0,84.5,1,-1
1.3333,64.2,87.3,2,1
1.3500,67.9,91.7,0,-1
1.3667,67.6,91.9,0,-0
1.3833,69.1,94.1,-1,0
1.4000,69.5,95.0,-0,1
1.4167,71.8,97.7,1,-0
1.4333,71.6,97.6,-0,-1
1.4500,71.8,97.9,-1,-0
1.4667,71.2,97.2,-1,1
1.4833,72.5,98.6,-0,1
1.5000,71.0,97.3,-2,-1
1.5167,74.0,100.8,-1,-0
1.5333,75.6,103.0,-0,0
1.5500,75.4,103.4,-1,1
1.5667,78.6,107.2,-0,-0
1.5833,79.5,108.5,-0,-0
1.6000,78.5,107.6,3,1
1.6167,79.0,108.1,0,-0
1.6333,78.6,107.6,2,-0
1.6500,79.2,108.2,-1,0
1.6667,80.1,109.4,-2,0
1.6833,80.6,110.4,-0,0
1.7000,81.5,111.9,2,1
1.7167,83.8,114.9,-2,-1
1.7333,85.3,117.0,1,-1
1.7500,86.7,118.7,1,1
1.7667,86.4,118.6,0,0
1.7833,86.4,118.5,1,1
1.8000,84.2,115.7,-1,-1
1.8167,83.0,114.1,-1,0
1.8333,83.6,114.5,-1,-1
1.8500,83.5,114.4,-2,0
1.8667,83.4,114.4,1,1
1.8833,84.9,116.2,-0,1
1.9000,84.9,116.3,0,1
1.9167,84.9,116.2,1,-1
1.9333,84.0,115.0,-0,-2
1.9500,81.8,111.9,-2,1
1.9667,78.1,107.2,1,-1
1.9833,77.2,105.4,1,-1
2.0000,75.3,102.9,-1,-1
2.0167,73.8,100.9,-1,-2
2.0333,72.7,99.5,0,1
2.0500,73.5,100.0,3,1
2.0667,71.6,97.8,1,-1
2.0833,69.5,95.0,1,1
2.1000,68.6,93.4,1,1
2.1167,66.5,90.4,0,-0
2.1333,64.3,87.3,1,2
2.1500,62.9,85.1,-0,-1
2.1667,60.4,82.0,-0,1
2.1833,61.5,82.5,2,0
2.2000,58.7,79.4,-1,-0
2.2167,59.4,79.7,1,0
2.2333,56.8,76.7,0,-1
2.2500,55.4,74.7,1,-2
2.2667,53.1,71.7,-0,3
2.2833,52.5,70.2,-1,-1
2.3000,49.5,66.4,0,-0
2.3167,46.8,62.9,3,-1
2.3333,46.5,62.0,14,0
2.3500,44.5,59.5,33,1
2.3667,45.3,59.8,58,-2
2.3833,43.0,57.2,65,-2
2.4000,43.5,57.3,45,0
2.4167,41.1,54.5,20,-1
2.4333,40.6,53.4,6,-0
2.4500,40.2,52.4,1,0
2.4667,38.1,49.8,-1,-0
2.4833,37.6,48.7,-1,-0
2.5000,35.4,46.1,-1,-1
2.5167,35.8,46.1,1,1
2.5333,32.9,42.8,2,0
2.5500,33.5,43.0,-2,1
2.5667,31.8,40.9,-0,1
2.5833,31.7,40.4,1,0
2.6000,29.0,37.2,-1,2
2.6167,27.8,35.5,0,-0
2.6333,27.6,34.8,0,-0
2.6500,25.0,31.6,2,-0
2.6667,24.1,30.2,-1,1
2.6833,22.5,28.3,1,0
2.7000,22.1,27.5,-1,2
2.7167,21.8,26.7,-2,0
2.7333,20.5,25.0,0,-0
2.7500,19.2,23.3,1,0
2.7667,18.7,22.3,11,-1
2.7833,16.5,19.6,34,0
2.8000,15.9,18.6,71,-0
2.8167,15.5,17.6,95,0
2.8333,13.3,15.2,79,0
2.8500,13.4,15.1,43,-0
2.8667,12.1,13.6,13,-1
2.8833,12.9,14.2,4,-0
2.9000,12.4,13.4,-0,-3
2.9167,11.6,12.4,6,0
2.9333,11.6,12.2,22,2
2.9500,12.4,12.8,54,0
2.9667,11.6,11.7,90,2
2.9833,10.1,10.1,91,1
3.0000,10.1,10.1,57,-1
3.0167,11.6,11.6,24,-1
3.0333,9.2,9.2,7,0
3.0500,9.0,9.0,-0,1
3.0667,9.9,9.9,1,1
3.0833,9.8,9.8,1,2
3.1000,9.1,9.1,-1,-0
3.1167,8.9,8.9,0,-1
3.1333,9.0,9.0,2,-1
3.1500,10.6,10.6,1,1
3.1667,10.9,10.9,1,-1
3.1833,11.1,11.1,-1,-0
3.2000,10.8,10.8,-0,1
3.2167,10.3,10.3,1,0
3.2333,10.6,10.6,-1,-1
3.2500,10.4,10.4,1,-0
3.2667,10.6,10.6,-2,-1
3.2833,9.8,9.8,-0,1
3.3000,9.2,9.2,-2,-1
3.3167,10.2,10.2,0,-1
3.3333,9.8,9.8,0,0
