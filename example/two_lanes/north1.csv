time_s,west,east,detector_a,detector_b
0.0000,-34.2,-34.2,1,-2
0.0167,-36.3,-36.3,-0,0
0.0333,-36.3,-36.3,-0,1
0.0500,-37.4,-37.4,1,-1
0.0667,-36.0,-36.0,1,0
0.0833,-35.5,-35.5,-1,1
0.1000,-36.4,-36.4,2,-2
0.1167,-36.8,-36.8,-1,-0
0.1333,-37.2,-37.2,1,-1
0.1500,-36.8,-36.8,-1,0
0.1667,-37.3,-37.3,0,1
0.1833,-36.9,-36.9,-1,0
0.2000,-35.7,-35.7,1,-0
0.2167,-36.8,-36.8,1,-0
0.2333,-36.7,-36.7,0,-1
0.2500,-36.7,-36.7,0,-1
0.2667,-36.4,-36.4,-0,-1
0.2833,-33.3,-33.3,-1,-1
0.3000,-35.3,-35.3,3,-1
0.3167,-36.7,-36.7,6,-1
0.3333,-35.3,-35.3,20,1
0.3500,-36.0,-36.0,40,-1
0.3667,-35.7,-35.7,61,1
0.3833,-36.2,-36.3,62,-1
0.4000,-34.9,-35.4,41,-2
0.4167,-33.4,-34.2,19,-2
0.4333,-33.6,-34.7,7,2
0.4500,-33.2,-34.4,3,1
0.4667,-32.7,-34.2,-1,0
0.4833,-31.5,-33.3,-1,1
0.5000,-31.4,-33.5,-1,-1
0.5167,-31.6,-34.0,-0,0
0.5333,-30.8,-33.5,-0,-0
0.5500,-28.3,-31.4,-1,-2
0.5667,-30.1,-33.4,1,-1
0.5833,-27.6,-31.2,0,-1
0.6000,-27.6,-31.6,-1,-1
0.6167,-28.3,-32.5,-1,0
0.6333,-26.9,-31.3,-1,2
0.6500,-25.5,-30.2,1,1
0.6667,-26.2,-31.1,1,-0
0.6833,-26.2,-31.4,-1,-1
0.7000,-25.2,-30.7,1,-0
0.7167,-24.1,-30.0,-1,1
0.7333,-23.1,-29.4,3,1
0.7500,-21.7,-28.3,1,1
0.7667,-22.4,-29.3,-1,-0
0.7833,-21.0,-28.1,2,-2
0.8000,-20.4,-27.7,13,-1
0.8167,-21.2,-28.7,37,0
0.8333,-20.7,-28.4,71,-0
0.8500,-20.2,-28.2,95,1
0.8667,-18.8,-27.5,84,-3
0.8833,-15.8,-25.3,51,-0
0.9000,-14.8,-25.2,21,-1
0.9167,-14.1,-25.3,5,2
0.9333,-11.9,-23.7,2,-1
0.9500,-10.5,-22.9,3,-0
0.9667,-9.9,-22.9,11,2
0.9833,-7.8,-21.3,31,1
1.0000,-8.3,-22.5,65,0
1.0167,-5.2,-20.0,90,2
1.0333,-3.3,-19.2,87,-0
1.0500,-0.8,-18.1,59,1
1.0667,0.6,-18.1,26,1
1.0833,3.7,-16.2,8,-1
1.1000,5.9,-15.0,2,-1
1.1167,7.5,-14.4,1,-1
1.1333,10.1,-12.7,0,-0
1.1500,11.9,-11.7,1,0
1.1667,12.7,-11.8,-2,0
1.1833,16.8,-8.9,-1,0
1.2000,18.8,-8.3,2,-0
1.2167,21.0,-7.6,1,-1
1.2333,23.4,-6.6,-0,-0
1.2500,27.1,-4.2,1,-0
1.2667,29.4,-3.0,-0,0
1.2833,30.6,-2.6,0,1
1.3000,32.0,-1.9,-2,-1
1.3167,33.8,-0.8,1,2
1.3333,36.9,1.3,-1,-1
1.3500,37.3,0.6,-1,0
1.3667,41.0,2.8,-1,1
1.3833,43.2,3.4,3,-1
1.4000,48.4,7.0,0,-0
1.4167,49.6,6.9,1,1
1.4333,52.0,8.3,0,-1
1.4500,53.6,9.1,1,1
1.4667,54.3,9.3,-0,-1
1.4833,57.4,11.7,1,-1
1.5000,56.3,9.8,0,-0
1.5167,58.6,11.0,-0,-1
1.5333,62.0,13.5,-1,-0
1.5500,64.5,14.8,-1,-1
1.5667,66.1,15.4,-1,1
1.5833,65.5,13.9,-1,-1
1.6000,69.7,17.7,2,-1
1.6167,68.7,16.7,-1,1
1.6333,68.4,16.4,-1,-1
1.6500,67.9,15.9,-1,-1
1.6667,67.6,15.4,2,0
1.6833,69.5,16.6,1,-0
1.7000,72.7,18.7,-0,0
1.7167,74.8,19.6,-1,-0
1.7333,77.6,21.3,1,-0
1.7500,79.8,22.6,0,1
1.7667,80.1,22.6,0,-1
1.7833,79.2,21.6,-1,-0
1.8000,79.2,21.7,-1,-0
1.8167,80.2,22.9,1,-0
1.8333,78.3,20.7,-1,-1
1.8500,81.2,22.9,-0,-1
1.8667,83.2,23.8,1,1
1.8833,86.4,25.7,1,-0
1.9000,88.5,26.6,-1,1
1.9167,89.0,26.3,0,2
1.9333,90.6,27.5,-1,1
1.9500,90.4,27.4,1,-0
1.9667,90.6,27.8,0,-2
1.9833,88.5,25.7,-0,-1
2.0000,90.7,28.1,-1,1
2.0167,90.3,27.8,1,-2
2.0333,89.4,26.6,1,2
2.0500,90.7,27.4,0,-1
2.0667,93.1,29.4,1,-0
2.0833,91.5,27.8,2,2
2.1000,90.4,27.2,-1,-0
2.1167,88.5,26.1,1,1
2.1333,86.7,25.3,0,-1
2.1500,85.7,25.3,1,-1
2.1667,82.5,22.8,-0,-1
2.1833,81.9,23.2,1,-1
2.2000,80.8,22.5,-1,0
2.2167,79.9,22.1,-2,-0
2.2333,78.8,21.4,0,1
2.2500,76.2,19.8,0,1
2.2667,76.1,20.9,0,-1
2.2833,71.6,18.0,-0,1
2.3000,67.3,15.5,1,1
2.3167,65.8,15.7,-1,1
2.3333,62.8,14.0,1,-1
2.3500,60.5,12.6,0,1
2.3667,59.4,12.1,-1,-0
2.3833,57.6,10.9,2,0
2.4000,56.4,10.3,1,-1
2.4167,55.5,10.3,1,0
2.4333,52.2,8.3,0,1
2.4500,48.2,5.8,0,2
2.4667,47.5,6.8,-1,-0
2.4833,42.7,3.5,0,-0
2.5000,40.0,2.0,2,2
2.5167,36.0,-1.0,-1,-1
2.5333,36.1,-0.1,0,0
2.5500,34.5,-1.0,0,-1
2.5667,33.7,-1.1,-0,-0
2.5833,33.4,-0.5,-0,1
2.6000,31.3,-1.3,-0,9
2.6167,27.8,-3.4,-0,23
2.6333,23.4,-6.3,1,44
2.6500,21.3,-7.1,-2,64
2.6667,18.6,-8.7,1,61
2.6833,16.8,-9.8,2,40
2.7000,15.3,-10.7,1,19
2.7167,15.5,-10.0,1,5
2.7333,15.0,-9.9,-2,3
2.7500,13.7,-10.5,0,0
2.7667,11.3,-12.0,1,-2
2.7833,9.2,-13.0,-1,0
2.8000,7.8,-13.4,1,-1
2.8167,5.6,-14.5,-1,2
2.8333,3.6,-15.6,1,-0
2.8500,0.8,-17.6,-0,2
2.8667,1.9,-15.9,-2,2
2.8833,-2.1,-19.3,0,-1
2.9000,-2.8,-19.3,0,-0
2.9167,-3.8,-19.6,-1,-1
2.9333,-4.2,-19.1,0,-1
2.9500,-8.4,-22.3,-1,1
2.9667,-9.5,-22.5,1,1
2.9833,-10.8,-22.8,-2,-0
3.0000,-12.9,-24.1,-1,-2
3.0167,-13.9,-24.2,1,-0
3.0333,-16.1,-25.8,1,-1
3.0500,-17.1,-26.0,-1,-1
3.0667,-18.8,-27.0,-0,1
3.0833,-20.1,-27.5,0,8
3.1000,-21.8,-28.3,1,26
3.1167,-24.2,-29.8,-1,56
3.1333,-25.7,-30.4,-1,86
3.1500,-26.8,-30.8,1,95
3.1667,-26.7,-30.3,1,68
3.1833,-30.5,-33.7,2,33
3.2000,-29.2,-32.1,0,11
3.2167,-31.6,-34.1,-2,2
3.2333,-30.8,-33.0,1,2
3.2500,-32.0,-33.7,2,5
3.2667,-33.4,-34.7,2,15
3.2833,-33.7,-34.5,-1,43
3.3000,-34.9,-35.3,1,76
3.3167,-35.6,-35.6,1,96
3.3333,-35.4,-35.4,3,82
3.3500,-36.3,-36.3,-2,48
3.3667,-34.5,-34.5,1,18
3.3833,-34.5,-34.5,0,5
3.4000,-35.2,-35.2,-0,3
3.4167,-35.1,-35.1,-1,-1
3.4333,-34.2,-34.2,0,0
3.4500,-36.4,-36.4,0,1
3.4667,-35.9,-35.9,-1,1
3.4833,-34.2,-34.2,0,-0
3.5000,-35.4,-35.4,-1,0
3.5167,-34.4,-34.4,0,0
3.5333,-34.9,-34.9,-1,1
3.5500,-34.5,-34.5,1,-1
3.5667,-35.1,-35.1,-0,-1
3.5833,-35.4,-35.4,-0,1
3.6000,-35.0,-35.0,-0,2
3.6167,-35.2,-35.2,-0,3
3.6333,-36.4,-36.4,1,-1
3.6500,-35.9,-35.9,1,1
3.6667,-33.7,-33.7,1,2
3.6833,-35.5,-35.5,-0,-1
3.7000,-35.1,-35.1,-3,-1
3.7167,-35.3,-35.3,-1,1
