time_s,west,east,detector_a,detector_b
0.0000,-26.5,-26.5,-1,0
0.0167,-24.6,-24.6,1,0
0.0333,-26.3,-26.3,-0,0
0.0500,-25.2,-25.2,-2,0
0.0667,-24.3,-24.3,-1,1
0.0833,-24.8,-24.8,-1,-0
0.1000,-25.6,-25.6,1,-0
0.1167,-23.2,-23.2,-2,1
0.1333,-24.9,-24.9,1,1
0.1500,-24.9,-24.9,-1,-2
0.1667,-25.2,-25.2,1,-1
0.1833,-23.8,-23.8,1,0
0.2000,-24.7,-24.7,2,-1
0.2167,-24.5,-24.5,0,1
0.2333,-23.6,-23.6,-0,-1
0.2500,-25.5,-25.5,-0,-1
0.2667,-23.5,-23.5,-1,-3
0.2833,-24.4,-24.4,1,-1
0.3000,-25.5,-25.5,2,-0
0.3167,-25.7,-25.7,5,-0
0.3333,-24.5,-24.5,17,1
0.3500,-23.9,-23.9,42,-1
0.3667,-24.1,-24.1,62,-1
0.3833,-23.5,-23.4,62,-1
0.4000,-24.0,-23.7,42,-1
0.4167,-24.3,-23.9,20,0
0.4333,-23.7,-23.2,7,-1
0.4500,-22.9,-22.2,-1,-1
0.4667,-22.2,-21.4,-0,-1
0.4833,-22.7,-21.8,-1,-0
0.5000,-22.0,-20.9,-1,-2
0.5167,-21.8,-20.5,-1,-0
0.5333,-21.6,-20.2,1,2
0.5500,-21.9,-20.3,2,-0
0.5667,-21.8,-20.1,-1,-0
0.5833,-20.6,-18.8,-0,0
0.6000,-19.1,-17.1,-0,-1
0.6167,-20.9,-18.9,-1,0
0.6333,-19.2,-17.0,2,0
0.6500,-18.3,-16.0,0,0
0.6667,-19.5,-17.0,1,-0
0.6833,-16.6,-14.0,1,-2
0.7000,-17.2,-14.3,1,1
0.7167,-17.9,-14.9,-0,1
0.7333,-16.3,-13.1,-1,-2
0.7500,-16.4,-13.1,0,1
0.7667,-16.3,-12.9,1,1
0.7833,-15.2,-11.7,5,-0
0.8000,-17.1,-13.5,14,-0
0.8167,-14.1,-10.3,41,0
0.8333,-16.3,-12.4,76,-2
0.8500,-15.0,-10.9,94,-1
0.8667,-14.9,-10.4,79,-2
0.8833,-12.8,-7.9,46,-2
0.9000,-10.3,-5.0,18,1
0.9167,-12.5,-6.9,3,-1
0.9333,-10.2,-4.3,2,-2
0.9500,-9.6,-3.5,5,-0
0.9667,-9.7,-3.3,11,-0
0.9833,-7.7,-0.9,34,-0
1.0000,-6.1,1.1,70,2
1.0167,-5.5,2.1,93,1
1.0333,-5.3,2.9,85,-1
1.0500,-2.1,6.8,53,-0
1.0667,-2.1,7.4,23,2
1.0833,0.8,10.7,6,-1
1.1000,0.4,10.8,2,-1
1.1167,1.4,12.2,1,-1
1.1333,3.4,14.7,1,1
1.1500,4.1,16.0,-1,-2
1.1667,5.4,17.9,1,0
1.1833,7.8,21.0,-0,0
1.2000,9.6,23.6,1,0
1.2167,11.6,26.2,-0,0
1.2333,12.4,27.6,-0,0
1.2500,12.6,28.2,1,2
1.2667,14.8,30.9,-2,-0
1.2833,15.8,32.2,-2,0
1.3000,13.9,30.8,0,-2
1.3167,17.6,35.0,1,2
1.3333,18.4,36.4,-0,1
1.3500,19.3,38.1,1,-1
1.3667,24.1,43.8,1,-1
1.3833,24.4,44.8,-1,1
1.4000,26.2,47.1,-1,0
1.4167,27.1,48.5,0,-1
1.4333,29.2,50.9,-2,-0
1.4500,29.3,51.3,1,1
1.4667,29.4,51.8,-1,-1
1.4833,29.7,52.6,1,0
1.5000,34.3,57.9,-1,0
1.5167,34.0,58.2,-1,-1
1.5333,35.4,60.3,-0,-0
1.5500,37.2,62.5,-0,1
1.5667,37.5,63.0,0,0
1.5833,37.7,63.4,1,0
1.6000,38.3,64.0,0,-0
1.6167,36.6,62.3,-3,-3
1.6333,37.0,62.7,1,-1
1.6500,38.7,64.7,-0,-2
1.6667,39.4,65.9,-2,1
1.6833,40.2,67.2,1,0
1.7000,40.8,68.4,-0,-1
1.7167,43.7,71.8,0,-0
1.7333,44.4,72.8,2,-0
1.7500,43.7,72.2,-0,1
1.7667,42.9,71.3,-0,-1
1.7833,42.8,71.2,-1,-0
1.8000,44.2,72.6,1,-0
1.8167,45.0,73.7,-2,-2
1.8333,46.1,75.3,-2,1
1.8500,46.9,76.7,1,1
1.8667,49.2,79.6,-1,-1
1.8833,48.2,79.1,-2,-1
1.9000,51.8,83.1,-1,0
1.9167,50.2,81.5,0,-0
1.9333,49.8,81.0,1,-1
1.9500,51.3,82.4,-0,-0
1.9667,51.8,83.0,2,-0
1.9833,51.2,82.6,0,3
2.0000,51.2,82.6,2,-2
2.0167,52.6,84.3,-2,0
2.0333,50.4,82.3,-0,-1
2.0500,52.8,84.8,1,-1
2.0667,51.9,83.7,2,1
2.0833,52.2,83.8,1,1
2.1000,51.2,82.3,-0,1
2.1167,49.4,79.9,-0,-1
2.1333,47.5,77.6,-0,1
2.1500,47.3,77.3,-2,0
2.1667,48.2,77.8,-1,-1
2.1833,46.8,76.3,-0,1
2.2000,46.5,75.8,-0,0
2.2167,45.9,74.8,0,-0
2.2333,43.7,72.1,0,-0
2.2500,44.6,72.2,0,-1
2.2667,40.1,66.8,2,1
2.2833,37.4,63.2,1,1
2.3000,36.7,61.8,-0,1
2.3167,34.3,58.9,-3,2
2.3333,33.7,57.8,1,-0
2.3500,34.3,58.1,-1,1
2.3667,32.9,56.5,0,1
2.3833,31.1,54.3,2,0
2.4000,30.5,53.1,-0,0
2.4167,29.5,51.4,3,-0
2.4333,27.9,49.0,-2,0
2.4500,24.9,45.2,-0,-0
2.4667,24.1,43.7,1,-0
2.4833,23.0,42.0,-1,1
2.5000,20.9,39.5,-1,-1
2.5167,21.0,39.3,-0,-0
2.5333,20.1,38.0,2,-1
2.5500,17.9,35.4,-1,1
2.5667,16.2,33.1,0,2
2.5833,16.0,32.3,1,8
2.6000,13.0,28.5,1,23
2.6167,9.7,24.5,0,46
2.6333,10.7,24.8,1,62
2.6500,8.0,21.6,1,60
2.6667,9.1,22.4,-0,38
2.6833,7.6,20.6,0,18
2.7000,6.1,18.9,0,6
2.7167,6.8,19.2,1,1
2.7333,4.4,16.4,1,-1
2.7500,3.2,14.7,0,-0
2.7667,4.6,15.5,1,1
2.7833,2.0,12.4,-0,-1
2.8000,-1.0,8.9,0,2
2.8167,-2.2,7.3,-0,1
2.8333,-2.0,7.2,1,-1
2.8500,-1.6,7.3,-2,-1
2.8667,-4.1,4.4,-2,-1
2.8833,-3.6,4.6,-1,-1
2.9000,-4.9,2.9,1,0
2.9167,-5.6,1.6,1,-0
2.9333,-7.1,-0.3,-1,-0
2.9500,-9.1,-2.8,0,-0
2.9667,-9.7,-3.9,1,-0
2.9833,-11.6,-6.2,-1,0
3.0000,-10.9,-5.8,-1,-1
3.0167,-13.5,-8.8,0,1
3.0333,-13.8,-9.4,-1,-0
3.0500,-16.4,-12.4,-0,3
3.0667,-15.1,-11.6,-1,14
3.0833,-15.4,-12.3,-0,39
3.1000,-17.0,-14.4,0,73
3.1167,-16.0,-13.8,-1,94
3.1333,-19.2,-17.2,1,82
3.1500,-19.4,-17.7,-0,47
3.1667,-19.5,-17.9,0,20
3.1833,-21.0,-19.7,-0,6
3.2000,-20.3,-19.2,0,0
3.2167,-22.9,-21.9,-0,1
3.2333,-21.4,-20.6,1,9
3.2500,-24.2,-23.7,-1,29
3.2667,-22.6,-22.3,1,65
3.2833,-23.9,-23.9,-0,92
3.3000,-23.0,-23.0,1,87
3.3167,-23.5,-23.5,0,58
3.3333,-24.4,-24.4,1,25
3.3500,-22.3,-22.3,-0,9
3.3667,-24.6,-24.6,-2,-0
3.3833,-23.6,-23.6,-1,2
3.4000,-23.6,-23.6,1,-1
3.4167,-23.3,-23.3,-0,-3
3.4333,-24.2,-24.2,0,-0
3.4500,-23.2,-23.2,-0,-1
3.4667,-22.8,-22.8,1,-1
3.4833,-23.9,-23.9,0,-1
3.5000,-22.9,-22.9,0,0
3.5167,-22.4,-22.4,-1,0
3.5333,-23.7,-23.7,0,-1
3.5500,-25.0,-25.0,2,0
3.5667,-21.5,-21.5,0,1
3.5833,-24.0,-24.0,0,1
3.6000,-24.3,-24.3,-2,1
3.6167,-24.0,-24.0,1,1
3.6333,-22.9,-22.9,1,-0
3.6500,-23.7,-23.7,-0,-0
3.6667,-22.4,-22.4,1,0
3.6833,-24.2,-24.2,1,-1
